# Runner and Guide Weeks

A training calendar for a blind runner, worked by keyboard and screen reader. It fits her sessions to her guides' time and pace, and says what each change does to the rest of her plan. When a guide cancels, it offers another guide, a relay of two, a swap or the treadmill, and writes the messages to send. There's no server, and the plan stays in her browser.

It's written in Stet, whose pages are experimental. It has been tried only in Chromium, and **not yet with a real screen reader**.

    stet run --watch    # serves it, and prints the address. This needs Node 22.15 or later.
    stet test           # runs the tests
    stet prove          # proves the claims
    stet release        # writes the site to site/dist

## Using it

A first visit shows an example, and "Start my own plan" clears it. Enter your guides under **Guides**, your limits and your own free time under **Build-up**, and your sessions in the **Calendar**. **Messages** has what each guide needs to hear, to text, email or copy.

The first Tab stop skips to the week. There, these keys work, and each command has a button too.

| Key | What it does |
|-|-|
| Up, Down, Page Up, Page Down | Go from session to session, or week to week |
| Right, Left | Hear when you and your guides are free that day, and go back |
| Shift with Up or Down, Left or Right | Move the session by a day, or by 15 minutes |
| Plus, Minus, F, S | Make it longer, shorter, faster or slower |
| C | My guide canceled |
| G, A | Find a guide for this session, or for all of the week |
| N, E, T, Delete | Add, edit, switch to or from the treadmill, delete |
| D, W, P | Read the session's details, read the week, go to the next week with a problem |
| R, B | Copy this week into the next, or build the next from it with longer runs |
| Ctrl+Z, Ctrl+Shift+Z | Undo and redo |

Question mark lists the keys, and Ctrl+K finds a command by name.

## Rules beyond the brief

- **She may break a rule herself.** The rules bind what the page suggests. If she books a guide beyond their limits, or moves a run into her recovery gap or out of her free time, she's told and the change stands.
- **She has free time of her own:** weekly hours, and days when she's away. With no hours at all she's free at any time, and otherwise a day that has none is busy. A run is in her free time if it lies wholly within one stretch of her hours, and doesn't start on a day that she's away. A race is exempt from both.
- **Every run that a choice or "Fit all guides" changes ends up in her free time,** including a treadmill run and the other half of a swap. Where her free time leaves a run no room on its own day, the last choice is the treadmill on that week's nearest rest day that has room and keeps her recovery gap, the earlier of two.
- **A run outside her free time is a problem until it has ended.** It has one such problem at most, and being away comes first. Changing her free time moves no run and releases no guide. "Fit all guides" takes up a coming outdoor run with that problem, even if it has a guide.
- **Each guide has a notice,** from 0 to 168 hours, and isn't suggested for a part that begins sooner than that from now. Exactly that long is enough, and a relay's second guide counts to their own part. No notice is needed for a part that lies within the day and times that they were last told for that run.
- **Short notice is never a problem in the list,** and she may book a guide sooner herself. It's the last of the reasons that a guide doesn't fit. Copying a week leaves the guides off a coming run if it's too soon for one of them.
- **Two hard sessions that are already too close can each be offered a guide on its own day.** Any hard session that an offer moves to another day gets the full gap.
- **Every kind but an easy run is hard,** and is a key session. The recovery gap is in whole days, and counts across weeks, which run from Monday to Sunday. Two hard sessions on one day are a problem even with a gap of 0.
- **An increase is measured against the biggest of the last one to four weeks,** as she chooses. One or two empty weeks are passed over.
- **A break halves what she's measured against.** A break is three or more empty weeks in a row, between weeks that have running. The first week back is measured against half the distance and half the longest run that it otherwise would be, each rounded up to 0.1 km, and her limits apply on top. Later weeks look back no further than that week.
- **Building next week is a copy with longer runs.** Each run grows by her weekly increase, rounded down to 0.1 km, but not past the week's longest run plus her longest run's increase, nor past 200 km. A race keeps its distance, and a relay its handover. So the new week is never over either limit, no run in it is shorter than the one it came from, and nothing that was in her plan changes.
- **A run grows whether or not its guides can follow.** They're carried over only if they fit the longer run. Otherwise it has none, and she hears that it needs one. All that's said here of copying a week, her free time and notice goes for building one too.
- **A guide who cancels is away for the whole day,** and is taken off each of its runs that hasn't ended. Time away does the same. A run that has ended keeps its guides, unless she presses C on that very run, and a guide on it is never a problem.
- **A guide knows a run by its day and start,** which in a relay is the start of their own leg. If they still have a run then, their message gives it once, as it stands, and never calls it off or says that it has moved. Call-offs come before changes and requests, and a removed guide's message is listed before the others.
- **A guide is her own if she adds them, or once she changes an example guide's name or contact,** with or without "Keep this one". They start out told of nothing, and a Clear or a restore calls them off like any other. The example guide whom they replace gets no message for it.
- **Editing a guide who's already her own leaves them the same person.** If she types Ben's name and number over Ana's, Ben counts as told of Ana's runs, and Ana isn't called off. For another person, she has to remove one guide and add the other.
- **Clearing the plan calls off her guides.** Each one who was told of a run that hasn't ended gets the message that a removed guide gets, and the rest are forgotten. The example's own guides get none, unless she has pressed "Keep this one". A guide who has been called off is asked again if a backup brings their run back.
- **"Email" writes to the first email address in a guide's contact,** which is kept as she typed it. If there's none, the message has "Text" where a number can be read, and otherwise just Copy. That goes for an empty contact too. A number can't be read if it has words beside it, apart from a handle such as "@anadiaz". Two numbers with only a space between them are read as one.
- **A file is a backup only if it has everything that this page has always put in one.** Any other is refused before she's asked anything. A real backup restores however old or empty it is.
- **A change in another tab closes any form or list that's open,** and she's told that nothing in it was saved.
- **A guide's longest distance is for a day.**
- **Whatever she does goes by the time at which she does it,** even just after the device wakes. A choice lapses if a run would start in the past, a guide would lack their notice, or the other run of a swap has begun. If she takes one that has, nothing changes, the list closes, and she's told.
- **Nobody gets time to travel.** Free hours are the time that can be spent running. With a guide who needs no notice, a run can be suggested for a minute from now, and a relay's second guide can be due at the handover in the minute that their hours begin.
- **Free hours end at midnight.** A guide who's free late on Saturday and early on Sunday isn't suggested for a run that spans both, and is said not to be free for it. Her own hours end there too.
- **Hours with no am or pm are on the 24-hour clock.** "6-8, 5-7" is taken as 5 am to 8 am, and she hears that when she saves it.
- **"Fit all guides" doesn't look ahead.** It goes run by run, key sessions first, and takes the best choice for each. So it can give a long run the only guide who's fast enough for another, and then find no guide for that one.
- **Relays aren't looked for while one guide covers a run.** She's offered them once that guide cancels. They are looked for if the run is outside her free time, or she booked it at short notice and hasn't told the guide.
- **Distances are in kilometers only.**

## The rules, and how each is held

The files named here are in site/src/rules. A proof is about what a function returns. It doesn't rule out a panic, or say what the page draws.

### What's suggested is safe

A search proposes choices, and each is checked on every call before it's shown. It's **proved** that every choice keeps these rules, and so does the plan that the whole of "Fit all guides" leaves (`promises.stet`, claimed in `search.stet`).

- No guide is taken beyond their pace, distance or free time, on the runs that change or on any other. That counts a session's fastest part, their other runs that start that day, and their days away.
- A run that changes is in her free time, unless it's a race.
- Each guide on a run that changes has their notice, or was last told of a time that takes in their part (`notice.stet`).
- A hard session that's moved to another day has her recovery gap from every other.
- Every week's distance is unchanged.
- No session is added, dropped, made shorter or slower, or put in the past.
- A run that changes is clear of all her others, and has a guide or is on the treadmill.
- A race keeps its day and its start, and isn't sent indoors.

These are **proved** too (`search_specs.stet`).

- A choice changes just the runs that it names. The run stays on its day, moves to a rest day that week, or trades days with one that hasn't begun. That other run is sent indoors only if it's an easy one making way for a key one. A relay's legs are at least 1 km.
- A choice is checked again as she takes it (`offer.stet`). It's applied only if it still puts no run in the past, gives each guide their notice, and swaps away no run that has begun. That the clock is read afresh for this is only tested.
- "Fit all guides" changes only that week's coming runs, and sends no key session indoors. The runs that it gives to be announced are just those that it changed, each once and as it stands in the plan afterward.

### What fits is suggested

It's **proved** that she's offered a guide or a relay on a run's own day if one guide could run it, or two could share it, from any whole minute. The start has to be still to come, keep the run in her free time, give each guide their notice, and leave her clear of her other runs. The same goes for each rest day of that week that keeps her recovery gap. A race has to fit at its own start.

That proof leaves out swaps, and the own day of a run that already has guides who fit. It doesn't say which guide or minute she's offered, or that "Fit all guides" takes the offer.

### What she's told

These are **proved** (`concern_specs.stet`, `load.stet`, and `effects.stet` in site/src/words).

- The list of problems has every outdoor run with no guide, guide beyond their limits, run outside her free time, overlap and short recovery, and every week or longest run that's over her limit. It has nothing that isn't so, given that free hours end at midnight. The page leaves out the problems that are over.
- A run outside her free time is a problem until it has ended. The reason is that she's away if she is, and otherwise her hours.
- Each week's total and longest run are right, and so is what it's measured against: half after a break, and never a week from before the break once she's back.
- After a change, the knock-on effects have a sentence for each problem that isn't over, unless the same problem was already listed in the same words. The words themselves, and telling whether two problems are the same, are only tested.

### What her guides are told

The rules below on messages, clearing and restoring are **proved** (`outbox.stet`, `outline.stet`, `saved.stet`). They have three limits:

- **"Told" means marked as sent.** The page knows nothing of a message that she sends and doesn't mark, so deleting that run writes no call-off. And it marks the message as it then stands, even if the run has changed since she copied it.
- **The proofs say which runs a message calls off, changes and asks for.** Putting those into words, and in that order, is only tested.
- **The example's four guides start out as told of their runs.** They aren't called off by a Clear or a restore unless she has kept the example, and never once they've been replaced. It's proved that a guide with any other id is called off as usual. That a new name or contact gets a new id, and which of the four she has kept, are only tested.

Messages:

- Until their part of a run has ended, a guide has either been told of it as it stands, or has it in a waiting message.
- If they may be expecting a run that has changed or gone, that's in their message too, even if they've been removed. The exception is where the run that they now have at that day and start has already ended.
- No message calls a guide off a day and start at which they have a run, or says that it has moved. It gives that run once, as it stands.
- No message has any other run, or one that has ended. Marking one as sent leaves the others alone.
- A removed guide's message is listed before those of the guides in the plan.
- A change to the plan keeps what each guide was told, with the name and contact that they had until then. That a removed guide's message goes there is only tested.
- For notice, a guide was "last told" of a time only if they haven't been called off it, and may be expecting no other version of that run.

Clearing and restoring:

- Clearing the plan keeps just the guides who may expect a run that hasn't ended, with all such runs and their latest name and contact.
- After a restore, a guide counts as told of a planned run only if both this browser and the backup say so. The backup's word is enough if this browser has the example or no sessions, and has no record of writing to a guide of her own. It's also enough for an example guide whom she has replaced here, or hasn't kept while this browser has the example. Any other plan counts as having kept them, so restoring the example over a plan of her own writes requests to its guides.
- If either says that a guide may expect a run, that's remembered, so they're called off if it has gone or goes later.
- A call-off that was marked as sent in this browser overrides both of those rules. If the backup brings the run back, the guide is asked again.
- What her own guides were told, and their call-offs, are kept even if she restores the example.

### The plan itself

These are **proved**.

- A relay's two legs add up to the whole run, and the second guide is due before the first may go. A leg's times are those at the session's average pace, rounded outward to whole minutes.
- A guide who cancels is marked as away, and is off every run on those days that hasn't ended, and the one that she named. One who's removed is off them all. One who replaces an example guide gets just that guide's parts. No other run changes.
- Copying a week or building on it adds one run for each that it has, a week later and with the same kind, start, paces and meeting place. Nothing that was in her plan changes (`repeat_specs.stet`).
- A new run has the guides and handover of the old one, or no guide. Those that it keeps fit it at its new distance, counting their other runs that day, and have their notice unless it has begun. They're left off only if one of them wouldn't fit or lacks notice.
- A copied run keeps its distance, and so does a race in a built week. Any other built run is as long as her weekly increase, her longest run's increase and 200 km allow, and no longer. None is shorter than the one it came from.
- A week that's built where there was nothing is over neither her weekly increase nor her longest run's, by the measure that her list of problems uses.
- A plan that's loaded has sound ids: no two runs or guides share an id, and a run names only guides who are in the plan. Each edit keeps that so, as long as the form gives it only such guides. Telling a backup from another program's file is only tested.

Several proofs above are only for a plan with sound ids: those about guides on runs that don't change or after "Fit all guides", which runs are touched, what fits being suggested, and a guide being told of each run. That the page's plan always has sound ids is only tested, after each event of every page test.

### What's only tested

- That a choice at an odd minute is at the nearest one. A slow model that tries every minute and handover, with her hours and the guides' notice, is compared with her choices.
- That the search is quick. A `tested claim` says that handovers are tried at one start of a day at most.
- That every swap that fits is offered, the day on which the treadmill is, the order of the choices, and that "Fit all guides" covers another run if any can be. These are compared with a second model, which has one guide, her free time, and runs that cross midnight. That model has no notice.
- That over any series of changes, a guide who has the wrong idea of a run has a message waiting, and notice is waived only for a time that they expect. Random edits, messages, restores and Clears in one browser are compared with a model of what the guides expect. That model goes by the runs in a message. A second one reads the text from top to bottom, and keeps each guide's diary by day and start.
- That a guide of her own counts as told only of what was marked as sent to them, however the example becomes her plan. A model that knows people by name and contact follows the page.
- That R and B refuse a next week that has sessions, and which of two runs on a day keeps a guide who can't do both.
- That the page shows and applies the choices that were checked, and gives the rules the right plan, time and record of what guides were told.
- That each key and command does the same just after the device wakes as it does later. The sleep is simulated, and no real device has been tried.
- The words and order of the announcements, that two problems with the same words are each announced, that a run has one problem with her free time at most, the reason that's given when a guide doesn't fit, and the text of the messages.
- The reading of what she types, the address or number that a message's link goes to, saving, backups and the focus.
- That everything shown by position or color is also text. Tests read back the text of the week and of the build-up, and measure their bars and the shading. Of the build-up's tune, only the pitches are tested.

## Other things that you'd notice

- The search tries the usual starts: each quarter hour, the run's own time, and the starts of her own and each guide's free hours. On a day where those give no guide or relay, it takes the whole minute nearest the run's own start that does, or the earlier of two that are as near. A race keeps its start. If she has hours of her own, the treadmill goes to an odd minute in the same way.
- The treadmill is offered on another day only if her free time is what leaves no room. A day that's over, or full of other runs, isn't enough if her hours would have held the run.
- A run that's moved into her free time gets the usual first choice, which may have another guide than the one that it had.
- Notice is counted in whole minutes on her own clock, so it's an hour more or less across a change of the clocks.
- If a restore leaves it in doubt what a guide was last told of a run, they need their full notice for it until their next message is marked as sent.
- Copying a week puts each run at its own time, even outside her free time, and she's told. A copy that has already begun keeps its guides whatever their notice.
- A built run can grow past the end of her hours, or into her next run. It isn't cut short, and she's told.
- If a guide can't do both of a day's copied or built runs, the earlier one keeps them, even if the later is a key session. A relay loses both guides if either doesn't fit.
- B grows from the week that's shown, even if she looks back further to a bigger one. That week's longest run may be a race. B repeats the race and grows from it, so after a marathon a long run can grow by more than her longest run's increase, and no problem is announced.
- R and B take a run's guides from the week that's shown. So a guide who's left off one week for being away isn't carried into the weeks that are built from it.
- A run that's already covered isn't offered the arrangement that it has. That still counts as found, so relays and other minutes may not be tried on its day.
- "Fit all guides" announces the runs in the order that it first changed them. A run that's swapped away and ends up exactly as it began isn't announced.
- A message is the difference between the plan and what that guide was last told, so a change that's undone needs none. The page sends nothing, and doesn't track replies. If a guide says no, treat it as a cancellation.
- A run that's deleted and entered again, just as it was, is asked for again.
- A guide who's removed and entered again is two people to the page, with a message each. The call-off is listed first, and she has to send them in that order.
- A guide whom she typed over an example guide in an earlier version of the page is her own too. If their record still has any of the example's runs, they're asked again for all that are coming. Otherwise it's trusted, though it may have been marked as sent under the example guide's name.
- Restoring a backup can write a message that a guide has already had, since the page can't tell whether the backup or this browser is the more recent.
- A restore brings back a guide who has canceled since the backup. Unless their message had been marked as sent, they're on the run again with no message and no warning.
- A restore brings back the name and contact that a guide has in the backup. Their next message goes there, even if it's a call-off and their number has since changed.
- A call-off that's marked as sent is trusted over a backup. So if she has since rebooked that very run from another browser, she has to mark the new request as sent, or removing the run won't call the guide off again.
- Clearing the plan keeps her signature only if there's a message to sign. It also keeps the coming runs that were called off, under their guide's id and with any relay partner's name, in case a backup brings them back.
- The question that's asked before a Clear or a restore stays open when another tab changes the plan.
- If a guide who cancels was half of a relay, the other guide is let off too, and can be chosen again.
- Undo takes her to where a change began, and Redo to where it ended. Undo goes back 200 changes. A reload, a change in another tab, or clearing or restoring the plan empties it.
- If a day has two runs of one kind, each is named by its start, as in "Sunday's 6 pm easy run".
- Time away that's already over is accepted with no warning, and isn't shown afterward. Its year isn't announced, so only the weekday gives away a January that was entered in the wrong year.
- Free hours such as "10-12am" are refused, since they could be a morning or an evening.
- Problems on days that are over aren't listed or announced, except for a run that's outside her free time and still under way. An outdoor run with no guide is listed until its day is over, even if it has ended.

## The code

In site/src, `rules` has the plan and its rules, and `words` turns them into sentences and reads what she types. Neither has any vars or views. `state` has the vars and the commands, and `views` draws them.

It uses Stet's look, icons, dialog, tabs, shortcuts, uploads, data_table and undo. These parts were left:

- **toasts**, since an announcement should stay put until the next one, for someone who's using a magnifier or wants to read it again.
- **sortable**, since sessions move by days and minutes, and across weeks, and aren't put in an order.
- **data_table's grid**, for the week. Its keys are a spreadsheet's, where Shift with an arrow selects cells.
- **list_keys**, since the arrows go on into the next week, and the page keys turn it.
