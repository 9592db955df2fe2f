# Runner and Guide Weeks

A training calendar for a blind runner, worked by keyboard and screen reader. It fits her sessions to her guides' time and pace, and says what each change does to the rest of her plan. When a guide cancels, it offers another guide, a relay of two, a swap or the treadmill, and writes the messages to send. There's no server, and the plan stays in her browser.

It's written in Stet, whose pages are experimental. It has been tried only in Chromium, and **not yet with a real screen reader**.

    stet run --watch    # serves it, and prints the address. This needs Node 22.15 or later.
    stet test           # runs the tests
    stet prove          # proves the claims
    stet release        # writes the site to site/dist

## Using it

A first visit shows an example, and "Start my own plan" clears it. Enter your guides under **Guides**, your limits under **Build-up**, and your sessions in the **Calendar**. **Messages** has what each guide needs to hear, to text, email or copy.

The first Tab stop skips to the week. There, these keys work, and each command has a button too.

| Key | What it does |
|-|-|
| Up, Down, Page Up, Page Down | Go from session to session, or week to week |
| Right, Left | Hear who's free that day, and go back |
| Shift with Up or Down, Left or Right | Move the session by a day, or by 15 minutes |
| Plus, Minus, F, S | Make it longer, shorter, faster or slower |
| C | My guide canceled |
| G, A | Find a guide for this session, or for all of the week |
| N, E, T, Delete | Add, edit, switch to or from the treadmill, delete |
| D, W, P | Read the session's details, read the week, go to the next week with a problem |
| R | Copy this week into the next |
| Ctrl+Z, Ctrl+Shift+Z | Undo and redo |

Question mark lists the keys, and Ctrl+K finds a command by name.

## Rules beyond the brief

- **She may break a rule herself.** The rules bind what the page suggests. If she books a guide beyond their limits, or moves a run into her recovery gap, she's told and the change stands.
- **Two hard sessions that are already too close can each be offered a guide on its own day.** Any hard session that an offer moves to another day gets the full gap.
- **Every kind but an easy run is hard,** and is a key session. The recovery gap is in whole days, and counts across weeks, which run from Monday to Sunday.
- **An increase is measured against the biggest of the last one to four weeks,** as she chooses. Empty weeks are passed over, so the first week after a long break is measured against those before it.
- **A guide's longest distance is for a day.** Their free hours are the time that they can spend running, so travel, including to a relay's handover, isn't counted.
- **Distances are in kilometers only.**

## The rules, and how each is held

A search proposes choices, and each is checked on every call before it's shown. It's **proved** that any choice which passes that check keeps these rules (`offer.stet` and `search.stet` in site/src/rules).

- No guide is taken beyond their pace, distance or free time. That counts a session's fastest part, their other runs that start that day, and their days away.
- A hard session that's moved to another day has her recovery gap from every other.
- Every week's distance is unchanged.
- No session is added, dropped, made shorter or slower, or put in the past.

These are **proved** too.

- A relay's two legs add up to the whole run, and the second guide is due before the first may go. No leg is shorter than the time that it takes at the session's average pace.
- If two guides could share a run on some day, starting at any whole minute that's still to come and leaves her clear of her other runs, the search of that day finds a guide or a relay (`placing.stet`).
- A guide who cancels is off every run on those days, and one who's removed is off them all.
- When a session is copied into the next week, its guides are kept only if they fit.
- The runs that "Fit all guides" gives to be announced are just those that it changed, each once and as it stands in the plan afterward. Their order and their words are only tested.

These are **only tested**.

- That a relay which is found on a run's own day gets through the check and is offered, and that it's at the nearest minute. A slow model that tries every minute and handover is compared with her choices.
- That the search finds single guides, moves and swaps, and the order of the choices.
- That taking a choice gives her no new problem, that a race is never moved, that a relay's legs are at least 1 km, and that a swap sends the other run indoors only if it's an easy one making way for a key one.
- That the page shows and applies the choices that were checked.
- Three small jobs that the claims share with the code: picking out a guide's other runs that day, telling whether two runs overlap, and adding up a week.
- The announcements, the warnings about her weekly limits, the messages, the reading of what she types, saving, backups and the focus.
- That everything shown by position or color is also text. Tests read back the text of the week and of the build-up, and measure their bars. Of the build-up's tune, only the pitches are tested.

## Other things that you'd notice

- The search tries each quarter hour, the run's own time and the start of each guide's free hours. On a day where those give no guide or relay, it takes a relay at the whole minute nearest the run's own start, or the earlier of two that are as near. It doesn't look for a single guide at those other minutes, and a race keeps its start.
- A run that's already covered isn't offered the arrangement that it has. That still counts as found, so other minutes aren't tried on its day.
- "Fit all guides" goes run by run, key sessions first, and takes the best choice for each. So it can miss an arrangement that covers more.
- "Fit all guides" announces the runs in the order that it first changed them. A run that's swapped away and ends up exactly as it began isn't announced.
- A message is the difference between the plan and what that guide was last told, so a change that's undone needs none. The page sends nothing, and doesn't track replies. If a guide says no, treat it as a cancellation.
- A cancellation marks the guide as away for that whole day. If they were half of a relay, the other guide is let off too, and can be chosen again.
- Undo goes back 200 changes. A reload, a change in another tab, or clearing or restoring the plan empties it. A change in another tab also closes any open form.
- Problems on days that are over aren't listed or announced.

## The code

In site/src, `rules` has the plan and its rules, and `words` turns them into sentences and reads what she types. Neither has any vars or views. `state` has the vars and the commands, and `views` draws them.

It uses Stet's look, icons, dialog, tabs, shortcuts, uploads, data_table and undo. These parts were left:

- **toasts**, since an announcement should stay put until the next one, for someone who's using a magnifier or wants to read it again.
- **sortable**, since sessions move by days and minutes, and across weeks, and aren't put in an order.
- **data_table's grid**, for the week. Its keys are a spreadsheet's, where Shift with an arrow selects cells.
- **list_keys**, since the arrows go on into the next week, and the page keys turn it.
