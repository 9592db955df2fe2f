# Runner and Guide Weeks

This is a training calendar for a blind runner, which she works by keyboard and screen reader. It fits her sessions to her guides' time and pace, and says what each change does to the rest of her plan. When a guide cancels, it offers another guide, a relay of two, a swap or the treadmill, and writes the messages to send. There's no server, and the plan stays in her browser.

It's written in Stet, whose pages are experimental. It has been tried only in Chromium, and **not yet with a real screen reader**.

## Try it

Run this in the project's folder, and open the address that it prints in a wide window. It needs Node 22.15 or later.

    stet run --watch

A first visit shows an example plan, which begins next Monday. Suppose that the guide of its first long run cancels.

1. Press **Try it on a long run**. You're now on Saturday's 14 km run with Marcus.
2. Press **C**, for "My guide canceled". Three choices open, and the first is "Relay of Priya and Elena. Saturday at 8 am: long run, 14 km, with Priya for 7 km, then Elena for 7 km."
3. Press **Enter** to take it. The announcement ends, "Messages are ready for Priya, Marcus and Elena."
4. Open **Messages**. One message takes Marcus off the run, and the other two ask Priya and Elena for their legs. You'd text, email or copy each one, and then press **Mark as sent**.

**Start my own plan** clears the example. Enter your guides under **Guides**, your limits and your own free time under **Build-up**, and your sessions in the **Calendar**.

The first Tab stop skips to the week. There, these keys work, and each command has a button too. Question mark lists them, and Ctrl+K finds a command by name.

| Key | What it does |
|-|-|
| Up, Down, Page Up, Page Down | Go from session to session, or week to week |
| Right, Left | Hear when you and your guides are free that day, and go back |
| Shift with Up or Down, Left or Right | Move the session by a day, or by 15 minutes |
| Plus, Minus, F, S | Make it longer, shorter, faster or slower |
| C | My guide canceled |
| G, A | Find a guide for this session, or "Fit all guides" for the week |
| N, E, T, Delete | Add, edit, switch to or from the treadmill, delete |
| D, W, P | Read the session's details, read the week, go to the next week with a problem |
| R, B | Copy this week into the next, or build the next from it with longer runs |
| Ctrl+Z, Ctrl+Shift+Z | Undo and redo |

## What's proved, and what's only tested

`stet prove` proves the claims, and `stet test` runs the tests. In short, these things are proved. The rules below give the details, each marked **Proved**.

- Nothing that's suggested takes a guide beyond their pace, distance or free time, breaks her recovery gap or changes a week's distance. Each choice is checked on every call before it's shown.
- If one guide or a relay could take a run that needs a guide, on its own day or on a rest day that it may move to, she's offered that.
- The list of problems is complete, and has nothing that isn't so.
- A guide who hasn't been told of a coming run as it stands has a message waiting, and a Clear or a restore forgets no run that a guide of hers may turn up for.
- Copying a week or building on it only adds runs, and a built week keeps within her limits.

A proof is about what a function returns. It doesn't rule out a panic, or say what the page draws. Several hold only for a plan with sound ids, where no two runs or guides share an id and a run names only guides who are in the plan. They're those about guides on runs that don't change or after "Fit all guides", which runs are touched, what fits being suggested, and a guide being told of each run. It's proved that a loaded plan has sound ids, and that each edit keeps them so long as the form gives it only such guides. That the page's plan always has them is tested after each event of every page test.

These things are only tested:

- **The page's use of the rules.** Tests check that it shows and applies the choices that were checked, and gives the rules the right plan, time and record of what guides were told.
- **The search's finer points.** One slow model tries every minute and handover, with her hours and the guides' notice, to check that an odd minute is the nearest one. A second has one guide, her free time, runs that cross midnight and no notice. It checks the swaps, the treadmill's day, the order of the choices, and that "Fit all guides" covers another run if any can be. For speed, a `tested claim` says that handovers are tried at one start of a day at most.
- **What guides expect over a series of changes.** Random edits, messages, restores and Clears in one browser are compared with a model. A guide with the wrong idea has to have a message waiting, and notice is waived only for a time that they expect. A second model reads each message from top to bottom, and keeps the guide's diary by day and start. A third knows people by name and contact, and checks that her own guides count as told only of what was marked as sent, however the example becomes her plan.
- **The clock.** Tests check that it's read afresh, and that each key and command does the same just after the device wakes as it does later. The sleep is simulated, and no real device has been tried.
- **All the words.** That covers the text and order of announcements and messages, the reason that a guide doesn't fit, and that two problems with the same words are each announced.
- **What goes in and out.** That covers reading what she types, a message's link, saving, telling a backup from another file, and the focus.
- **That everything shown by position or color is also text.** Tests read back the week and the build-up, and measure their bars and shading. Of the build-up's tune, only the pitches are tested.

## The rules

These go beyond [the brief](SPEC.md). A rule is proved only if it says so, and the files named are in site/src/rules. The rules bind what the page suggests, so **she may break one herself**. If she books a guide beyond their limits, or moves a run into her recovery gap or out of her free time, she's told and the change stands.

### Sessions and weekly limits

- Every kind but an easy run is hard, and is a key session. The recovery gap is in whole days, and counts across weeks, which run from Monday to Sunday. Two hard sessions on one day are a problem even with a gap of 0.
- Distances are in kilometers only.
- An increase is measured against the biggest of the last one to four weeks, as she chooses. One or two empty weeks are passed over.
- A break is three or more empty weeks in a row, between weeks that have running. The first week back is measured against half the distance and half the longest run that it otherwise would be, each rounded up to 0.1 km, and her limits apply on top. Later weeks look back no further than that week.
- **Proved:** each week's total and longest run are right, and so is what it's measured against (`load.stet`).

### Free time, hers and her guides'

- She has weekly hours of her own, and days when she's away. With no hours at all she's free at any time, and otherwise a day that has none is busy. A run is in her free time if it lies wholly within one stretch of her hours, and doesn't start on a day that she's away. A race is exempt from both.
- Changing her free time moves no run and releases no guide.
- Free hours end at midnight, for her too. A guide who's free late on Saturday and early on Sunday isn't suggested for a run that spans both, and is said not to be free for it.
- Nobody gets time to travel. With a guide who needs no notice, a run can be suggested for a minute from now, and a relay's second guide can be due at the handover in the minute that their hours begin.
- Hours with no am or pm are on the 24-hour clock. So "6-8, 5-7" is taken as 5 am to 8 am, and she hears that when she saves it. Hours such as "10-12am" are refused, since they could be a morning or an evening.
- Time away that's already over is accepted with no warning, and isn't shown afterward. Its year isn't announced, so only the weekday gives away a January that was entered in the wrong year.

### Guides, relays and cancellations

- A guide's longest distance is for a day.
- **Proved:** a relay's two legs add up to the whole run, and the second guide is due before the first may go. A leg's times are those at the session's average pace, rounded outward to whole minutes (`session.stet`).
- A guide who cancels is away for the whole day, just as with time away. If they were half of a relay, the other guide is let off too, and can be chosen again.
- **Proved:** such a guide is marked as away, and comes off every run on those days that hasn't ended. A run that has ended keeps its guides, unless she presses C on that very run. A guide who's removed comes off all their runs, and no other run changes in either case (`plan.stet`).

### Notice

- Each guide has a notice, from 0 to 168 hours, and isn't suggested for a part that begins sooner than that from now. Exactly that long is enough, and a relay's second guide counts to their own part. It's counted in whole minutes on her own clock, so it's an hour more or less across a change of the clocks.
- No notice is needed for a part that lies within the day and times that they were last told for that run.
- **Proved:** a guide was "last told" of a time only if they haven't been called off it, and may be expecting no other version of that run (`notice.stet`). So if a restore leaves that in doubt, they need their full notice for the run until their next message is marked as sent.
- Short notice is never a problem in her list, and she may book a guide sooner herself. It's the last of the reasons that a guide doesn't fit.

### Choices and "Fit all guides"

**Proved:** every choice keeps these promises, and so does the plan that the whole of "Fit all guides" leaves (`promises.stet`).

- No guide is taken beyond their pace, distance or free time, on the runs that change or on any other. That counts a session's fastest part, their other runs that start that day, and their days away.
- A run that changes is in her free time, even on the treadmill or as the other half of a swap. It's clear of all her other runs, and is on the treadmill or has guides who have their notice.
- A hard session that's moved to another day has her recovery gap from every other. Two that are already too close can each still be offered a guide on its own day.
- Every week's distance is unchanged. No session is added, dropped, made shorter or slower, or put in the past.
- A race keeps its day and its start, and isn't sent indoors.

These rules say what she's offered (`search.stet`, `search_specs.stet`, `offer.stet`).

- **Proved:** a choice changes just the runs that it names. The run stays on its day, moves to a rest day that week, or trades days with one that hasn't begun. That other run is sent indoors only if it's an easy one making way for a key one. A relay's legs are at least 1 km.
- **Proved:** she's offered a guide or a relay on a run's own day if one guide could run it, or two could share it, from any whole minute. The start has to be still to come, keep the run in her free time, give each guide their notice, and leave her clear of her other runs. The same goes for each rest day of that week that keeps her recovery gap. A race has to fit at its own start. This leaves out swaps, and the own day of a run that already has guides who fit. It doesn't say which guide or minute she's offered, or that "Fit all guides" takes the offer.
- The search tries the usual starts, which are each quarter hour, the run's own time, and the starts of her own and each guide's free hours. On a day where those give no guide or relay, it takes the whole minute nearest the run's own start that does, or the earlier of two. If she has hours of her own, the treadmill goes to an odd minute in the same way.
- Where her free time leaves a run no room on its own day, the last choice is the treadmill on that week's nearest rest day that has room and keeps her recovery gap, the earlier of two. A day that's over, or full of other runs, isn't enough for that if her hours would have held the run.
- A covered run isn't offered the arrangement that it has. That still counts as found, so relays and other minutes may not be tried on its day. While one guide covers a run, relays are looked for only if the run is outside her free time, or she booked it at short notice and hasn't told the guide. Otherwise she's offered them once that guide cancels.
- A choice lapses if a run would start in the past, a guide would lack their notice, or the other run of a swap has begun. It's **proved** that a choice is checked again as she takes it, and that one which has lapsed isn't applied. That the list then closes, and she's told, is only tested.
- "Fit all guides" doesn't look ahead. It goes run by run, key sessions first, and takes the best choice for each. So it can give a long run the only guide who's fast enough for another, and then find no guide for that one.
- It also takes up a coming outdoor run that's outside her free time, even if that has a guide. A run that's moved into her free time gets the usual first choice, which may have another guide.
- **Proved:** "Fit all guides" changes only that week's coming runs, and sends no key session indoors. The runs that it gives to be announced are just those that differ afterward, each once and as it then stands. That they come in the order that it first changed them is only tested.

### Problems and announcements

- **Proved:** the list of problems has every outdoor run with no guide, guide beyond their limits, run outside her free time, overlap and short recovery, and every week or longest run that's over her limit. It has nothing that isn't so, given that free hours end at midnight (`concern_specs.stet`).
- **Proved:** a run outside her free time is a problem until it has ended. The reason is that she's away if she is, and otherwise her hours. That it has one such problem at most is only tested.
- Other problems aren't listed or announced once their day or week is over. So an outdoor run with no guide is listed all that day, even if it has ended. But a guide on a run that has ended is never a problem.
- **Proved:** after a change, the knock-on effects have a sentence for each problem that isn't over, unless the same problem was already listed in the same words (`effects.stet`, in site/src/words). Telling whether two problems are the same is only tested.
- If a day has two runs of one kind, each is named by its start, as in "Sunday's 6 pm easy run".

### Copying a week with R, and building on it with B

- R and B refuse a next week that has sessions, which is only tested.
- **Proved:** each adds one run for each that the week has, a week later and with the same kind, start, paces and meeting place. Nothing that was in her plan changes (`repeat_specs.stet`).
- **Proved:** R keeps each distance. B grows each run by her weekly increase, rounded down to 0.1 km, but not past the week's longest run plus her longest run's increase, nor past 200 km. A race keeps its distance, and no run gets shorter. A week that's built where there was nothing is over neither limit, by the measure that her list of problems uses.
- B grows from the week that's shown, even if she looks back further to a bigger one. That week's longest run may be a race, which B repeats and grows from. So after a marathon a long run can grow by more than her longest run's increase, and no problem is announced.
- **Proved:** a new run has the guides and handover of the old one, or no guide. It keeps them just when they all fit it at its new distance, counting their other runs that day, and have their notice unless it has begun.
- A run grows whether or not its guides can follow. If they can't, she hears that it needs one.
- If a guide can't do both of a day's new runs, the earlier one keeps them, even if the later is a key session. That's only tested.
- The guides come from the week that's shown. So one who's left off a week for being away isn't carried into the weeks that are made from it.
- A new run stays at its own time and isn't cut short, even if that's outside her free time or it grows into her next run. She's told if so.

### Messages

A message is the difference between the plan and what that guide was last told, so a change that's undone needs none. The page sends nothing, and doesn't track replies. If a guide says no, she treats it as a cancellation.

**"Told" means marked as sent.** The page knows nothing of a message that she sends and doesn't mark, so deleting that run writes no call-off. And it marks the message as it then stands, even if the run has changed since she copied it.

The proofs say which runs a message calls off, changes and asks for (`outbox.stet`, `outline.stet`, `saved.stet`). Putting those into words, with the call-offs first, is only tested.

- **Proved:** until their part of a run has ended, a guide has either been told of it as it stands, or has it in a waiting message.
- **Proved:** if they may be expecting a run that has changed or gone, that's in their message too, even if they've been removed. The exception is where the run that they now have at that day and start has already ended.
- A guide knows a run by its day and start, which in a relay is the start of their own leg. It's **proved** that if they still have a run then, their message gives it once, as it stands, and never calls it off or says that it has moved. A run that's deleted and entered again, just as it was, is asked for again.
- **Proved:** no message has any other run, or one that has ended. Marking one as sent leaves the others alone.
- **Proved:** a change to the plan keeps what each guide was told, with the name and contact that they had until then. That a removed guide's message goes there is only tested.
- **Proved:** a removed guide's message is listed before the others. A guide who's removed and entered again is two people to the page, with a message each, and she has to send them in that order.
- "Email" writes to the first email address in a guide's contact, which is kept as she typed it. If there's none, the message has "Text" where a number can be read. Otherwise it has just Copy, as it does for an empty contact.
- A number can't be read if it has words beside it, apart from a handle such as "@anadiaz". Two numbers with only a space between them are read as one.

### Her own guides, and the example's

- The example's four guides start out as told of their runs. A Clear or a restore calls them off only if she has pressed "Keep this one" and hasn't replaced them.
- A guide is her own if she adds them, or once she changes an example guide's name or contact, with or without "Keep this one". They start out told of nothing. The example guide whom they replace gets no message.
- **Proved:** a guide who replaces an example guide gets just that guide's parts, and one with any id but the example's four is called off as usual (`plan.stet`, `ownership.stet`). That a new name or contact gets a new id, and which of the four she has kept, are only tested.
- Editing a guide who's already her own leaves them the same person. If she types Ben's name and number over Ana's, Ben counts as told of Ana's runs, and Ana isn't called off. For another person, she has to remove one guide and add the other.
- A guide whom she typed over an example guide in an earlier version of the page is her own too. If their record still has any of the example's runs, they're asked again for all that are coming. Otherwise it's trusted, though it may have been marked as sent under the example guide's name.

### Clearing the plan, and restoring a backup

- **Proved:** a Clear keeps just those of her guides who may expect a run that hasn't ended, with all such runs and their latest name and contact (`clearing.stet`). Each gets the message that a removed guide gets.
- A Clear keeps her signature only if there's a message to sign. It also keeps the coming runs that were called off, under their guide's id and with any relay partner's name, in case a backup brings them back.
- A file is a backup only if it has everything that this page has always put in one. Any other is refused before she's asked anything. A real backup restores however old or empty it is.
- **Proved:** after a restore, a guide counts as told of a planned run only if both this browser and the backup say so (`restoring.stet`). The backup's word is enough if this browser has the example or no sessions, and has no record of writing to a guide of hers. It's also enough for an example guide who has been replaced here, or who hasn't been kept while this browser has the example.
- Any plan but the example counts as having kept the example's guides. So restoring the example over a plan of her own that has sessions writes requests to them.
- **Proved:** if either record says that a guide of hers may expect a run, that's remembered, so they're called off if it has gone or goes later. What her own guides were told, and their call-offs, are kept even if she restores the example.
- **Proved:** a call-off that was marked as sent in this browser overrides the backup, so a guide whose run comes back is asked again. If she has since rebooked that very run from another browser, she has to mark the new request as sent, or removing the run won't call the guide off again.
- A restore can write a message that a guide has already had, since the page can't tell whether the backup or this browser is the more recent.
- A restore brings back a guide who has canceled since the backup. Unless their message had been marked as sent, they're on the run again with no message and no warning.
- A restore brings back the name and contact that a guide has in the backup. Their next message goes there, even if it's a call-off and their number has since changed.

### Undo, other tabs and the clock

- Undo takes her to where a change began, and Redo to where it ended. Undo goes back 200 changes. A reload, a change in another tab, a Clear or a restore empties it.
- A change in another tab closes any form or list that's open, and she's told that nothing in it was saved. The question that's asked before a Clear or a restore stays open.
- Whatever she does goes by the time at which she does it, even just after the device wakes.

## The code

In site/src, `rules` has the plan and its rules, and `words` turns them into sentences and reads what she types. Neither has any vars or views. `state` has the vars and the commands, and `views` draws them. Tests sit beside their code, and share `rules/fixtures.tests` and `views/helpers.tests`. `stet release` writes the site to site/dist.

It uses Stet's look, icons, dialog, tabs, shortcuts, uploads, data_table and undo. These parts were left:

- **toasts**, since an announcement should stay put until the next one, for someone who's using a magnifier or wants to read it again.
- **sortable**, since sessions move by days and minutes, and across weeks, and aren't put in an order.
- **data_table's grid**, for the week. Its keys are a spreadsheet's, where Shift with an arrow selects cells.
- **list_keys**, since the arrows go on into the next week, and the page keys turn it.
