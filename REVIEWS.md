# Reviews

Bugs 1 to 5 below have since been mended, which settles questions 1, 4 and 11. On the other questions the owner chose to leave the page as it is, and README.md gives each limit.

## January 8, 2027, at b5cd00a

Two bugs were found, and neither is mended. Every case below was seen in Chromium, at 9 am on Monday, March 1, 2027. Unless it says otherwise, runs are at 6:00 per km in the week of March 8, and Ana fits them.

### Bug 1: a message calls a guide off the very run that she's counting on them for

**Input.** Ana has a 5 km easy run on Tuesday at 6 pm and an 8 km easy run on Thursday at 6 pm, and her message has been marked as sent. Delete Thursday's run, and move Tuesday's to Thursday with Shift+Down twice. Open Messages.

**The right answer** leaves Ana expecting 5 km on Thursday at 6 pm, and nothing on Tuesday. That's the plan, and README.md says that Messages has "what each guide needs to hear".

**The page wrote:**

> Hi Ana,
>
> I've changed the easy run on Tuesday, March 9 at 6 pm. Does this work instead?
> Thursday, March 11, 6 pm to 6:30 pm: easy run, 5 km at 6:00 per km.
>
> I won't need you for the easy run on Thursday, March 11 at 6 pm after all.
>
> Thank you!

Its last word is not to come. Once it's marked as sent there's nothing left to send, and the calendar has Thursday "with Ana". So she may be left waiting with no guide.

**A restore does the same with only one run.** Ana has a 14 km long run on Saturday at 8 am, marked as sent. Press Plus, download a backup, press Plus again, mark the message as sent, and restore the backup. Ana should be asked for 14.5 km, and no more. The message asks her for that, and then ends: "I won't need you for the long run on Saturday, March 13 at 8 am after all."

### Bug 2: another program's file is taken for a backup, and empties her plan

**Input.** With any plan of her own, choose "Restore a backup" and a file that holds:

    {"user":"jo","plan":{"name":"Half marathon","weeks":[{"km":20}]}}

**The right answer** is the one that other files get: "That file isn't a backup from this page, so nothing has changed." The page didn't write this file, and can read nothing in it.

**The page** asked "Replace this plan with the backup?", just as it does for a real one. After "Replace it", it said "Restored 0 sessions." Her sessions and guides were gone, with no copy in the browser, and Undo said "There's nothing to undo."

### For the owner to decide

These follow README.md, or aren't ruled out by it, but each could hurt her.

1. **Should a guide whom she adds to the example be called off by Clear?** On a first visit, add Ana, book her, mark her message as sent, and clear the plan without pressing "Keep this one". Ana gets no message, and would turn up.
2. **Should sending a message count as telling the guide?** Only "Mark as sent" does. Copy Ana's request and then delete the run, and there's no call-off. Or copy it, move the run by 15 minutes and then mark it as sent, and she counts as told of the new time.
3. **Should a restore bring back a guide who has canceled?** Back up a run that Ana has been told of, press C on it, and restore before her message is marked as sent. The run is "with Ana" again, with no message and no warning.
4. **Should a guide who's entered again get one message?** Clear a plan in which Ana was told of Tuesday at 6 pm, and enter her and that run again. There are two messages to her number. The first asks for the run, and the second calls it off.
5. **Should a call-off be trusted over a backup?** Call Ana off a run, restore a backup in which she's booked for it, and delete the run. She gets no message. That's wrong if the backup came from a browser where she was booked again.
6. **Should B lose a key session's guide to an easy run?** Ana runs up to 10 km a day, and has a 4 km easy run at 7 am and a 6 km tempo run at 6 pm. B leaves her the easy run, and says that the tempo run needs a guide.
7. **Should B carry a guide past a week that they miss?** If Ana is away only on March 20, B twice leaves both March 20 and March 27 with no guide. She hears of both.
8. **Should B repeat a race, and grow from it?** A week with a 30 km long run and a marathon gives another marathon and a 33 km long run. That run is up 3 km where her longest run's increase is 2 km, and no problem is announced.

The owner has already settled that nobody gets time to travel, and that "Fit all guides" doesn't look ahead. Both are as README.md says.

### What else was tried, and held

- **The proved rules, on the built page.** 627 random plans had relays, races, notice, time away, her own hours and runs across midnight. B, R, Undo, "Fit all guides" and about 1,200 accepted choices all agreed with a checker written apart from the code. For 198 runs with no guide, a search of every minute agreed on whether a guide or relay is offered that day.
- **Saved work:** backups that were cut short, empty, restored twice or began with a byte order mark, unreadable storage, full storage, and B in two tabs.
- **Keys and text:** C and T twice, Ctrl+Z and Ctrl+K inside a form, a capital B, and punctuation in names, contacts and meeting places.
- **Size.** With 2,600 sessions and 40 guides, no key or screen that was tried took over a second. The choices for a 200 km relay among 40 guides took about one.

A real screen reader, other browsers and a change of the clocks weren't tried.

## January 8, 2027, at fad3c19

This second review looked where the first didn't: at the example becoming her own plan, the clock, the links that send a message, and the browser itself. It found three more bugs, and none is mended. The numbers go on from those above. Every case was seen in the built page in Chromium, at 9 am on Monday, March 1, 2027, unless it gives another time.

### Bug 3: a real guide who takes an example guide's place is never asked to come

**Input.** On a first visit, press "Keep this one". Under Guides, edit Priya, and give the name Ana and Ana's own number. Open Messages.

**The right answer** is a message that asks Ana for her 12 runs. Nothing has ever been marked as sent in this browser. README.md says that a guide "has either been told of it as it stands, or has it in a waiting message", and that "told" means marked as sent.

**The page** said "There's nothing to send." The calendar had Tuesday's intervals "with Ana", and her card said "12 runs, 79 km in all". After Plus on Tuesday's run, the first message that Ana would ever get began "I've changed the interval session on Tuesday, March 9", and had none of the other 11. So the runner is counting on a guide who hasn't heard of those runs. There's nothing to send without "Keep this one" either.

**Restoring the example then loses Ana.** Download a backup on that first visit. Do all of the above, mark Ana's message as sent, and restore the backup. Ana has gone from the plan, so she should be called off: README.md says that what her own guides were told is kept "even if she restores the example". The only message was "Hi Priya", to the example's number, and asked her for that run. Ana would still turn up.

### Bug 4: just after the device wakes, a run can be moved into the past

**Input.** She has a 14 km long run with Ben on Saturday, March 13 at 8 am, and he has been told. Ana fits it, but is free only on Fridays. The page is open at 6 pm on Thursday, when the device goes to sleep. It wakes at 7 am on Saturday, and ten seconds later she presses C, and then Enter.

The sleep was simulated, by putting the page's clock on 37 hours while its timers stood still, and sending it `visibilitychange` and `focus`. No real device was put to sleep.

**The right answer** is the one that a page loaded at 7 am on Saturday gives, which is the treadmill alone. README.md says that no choice puts a session in the past.

**The page's** first choice was "Move to Friday", which was the day before. She heard "Friday's long run is covered now. Messages are ready for Ana and Ben." Within half a minute Ana's message had gone, the run was still on Friday, and "Needs attention" said "Nothing in this week." So her long run is lost without a warning. "Fit all guides" did the same to that run when it had no guide, and booked Ana though she needed 12 hours' notice.

### Bug 5: "Email Ana" does nothing if the address was pasted with her name

**Input.** Give Ana's "Phone or email" as `Ana Diaz <ana@example.com>`, which is how mail programs copy an address. Book her on a run, and open Messages.

**The right answer** is a link that writes to her. Failing that, the form could refuse the address, or the message could have just Copy, as it does for a phone number that can't be read.

**The page** saved it, and showed an "Email Ana" button that has no address. Tab passes over it. A click opens nothing and announces nothing, and throws an error that only the console shows. The button has no address for `202 555 0114, ana@example.com` either, or for two addresses with a comma between them. Copy is still there, so this is the least of the three.

### For the owner to decide

9. **Should a restore bring back a guide's old number?** Back up, change Ana's number, book her, mark the message as sent, and restore. The call-off is addressed to the old number, and the message shows neither.
10. **Should time away that's already over be accepted without a warning?** On December 28, 2026, "First day" starts out in 2026. Type just 01 and 05, and she hears "Ana is marked as away on Monday, January 5." That's the January before, and only the weekday gives it away. Ana's card shows no time away, and Ana stays on the run of January 5, 2027.
11. **Should a run that's entered again be news to its guide?** Press B, mark Ana's message as sent, and press Undo and then B. The week is as she was told, but a new message says "I won't need you" for her run, and then asks for the very same one. It's like bug 1, except that its last word is the right one.

### What else was tried, and held

- **The browser:** going Back to a cached page, and waking a frozen tab, after another tab had changed the plan. Neither lost that change. With storage blocked, she's told that her changes couldn't be saved.
- **Clocks:** today's date and "Fit all guides" in zones from UTC−11 to UTC+14, in Kathmandu, and just before New York's clocks go forward.
- **Links:** phone numbers with brackets, dots, "(0)" and the hidden marks of a pasted one, and addresses with a plus, an apostrophe or an accent. Two numbers in one field get no link, and aren't run together.
- **Keys and forms:** the browser's zoom keys, Ctrl+Z behind the list of choices, 205 changes and then Undo to its limit, and dates that were half typed or don't exist.
- **Focus:** 6,000 random keys and presses, at a desktop's width and a phone's, gave no panic, and only Tab ever took the focus off the page. On the example's four screens, every button, field and cell has a name in Chromium's accessibility tree. At 320 by 225 pixels, the row that had the focus stayed clear of the announcements.

A real screen reader and other browsers still haven't been tried.
