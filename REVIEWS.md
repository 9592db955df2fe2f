# Reviews

## January 8, 2027, at b5cd00a

Two bugs were found, and neither is mended. Every case below was seen in Chromium, at 9 am on Monday, March 1, 2027. Unless it says otherwise, runs are at 6:00 per km in the week of March 8, and Ana fits them.

### Bug 1: a message calls a guide off the very run that she's counting on them for

**Input.** Ana has a 5 km easy run on Tuesday at 6 pm and an 8 km easy run on Thursday at 6 pm, and her message has been marked as sent. Delete Thursday's run, and move Tuesday's to Thursday with Shift+Down twice. Open Messages.

**The right answer** leaves Ana expecting 5 km on Thursday at 6 pm, and nothing on Tuesday. That's the plan, and README.md says that Messages has "what each guide needs to hear".

**The page wrote:**

> Hi Ana,
>
> I've changed the easy run on Tuesday, March 9 at 6 pm. Does this work instead?
> Thursday, March 11, 6 pm to 6:30 pm: easy run, 5 km at 6:00 per km.
>
> I won't need you for the easy run on Thursday, March 11 at 6 pm after all.
>
> Thank you!

Its last word is not to come. Once it's marked as sent there's nothing left to send, and the calendar has Thursday "with Ana". So she may be left waiting with no guide.

**A restore does the same with only one run.** Ana has a 14 km long run on Saturday at 8 am, marked as sent. Press Plus, download a backup, press Plus again, mark the message as sent, and restore the backup. Ana should be asked for 14.5 km, and no more. The message asks her for that, and then ends: "I won't need you for the long run on Saturday, March 13 at 8 am after all."

### Bug 2: another program's file is taken for a backup, and empties her plan

**Input.** With any plan of her own, choose "Restore a backup" and a file that holds:

    {"user":"jo","plan":{"name":"Half marathon","weeks":[{"km":20}]}}

**The right answer** is the one that other files get: "That file isn't a backup from this page, so nothing has changed." The page didn't write this file, and can read nothing in it.

**The page** asked "Replace this plan with the backup?", just as it does for a real one. After "Replace it", it said "Restored 0 sessions." Her sessions and guides were gone, with no copy in the browser, and Undo said "There's nothing to undo."

### For the owner to decide

These follow README.md, or aren't ruled out by it, but each could hurt her.

1. **Should a guide whom she adds to the example be called off by Clear?** On a first visit, add Ana, book her, mark her message as sent, and clear the plan without pressing "Keep this one". Ana gets no message, and would turn up.
2. **Should sending a message count as telling the guide?** Only "Mark as sent" does. Copy Ana's request and then delete the run, and there's no call-off. Or copy it, move the run by 15 minutes and then mark it as sent, and she counts as told of the new time.
3. **Should a restore bring back a guide who has canceled?** Back up a run that Ana has been told of, press C on it, and restore before her message is marked as sent. The run is "with Ana" again, with no message and no warning.
4. **Should a guide who's entered again get one message?** Clear a plan in which Ana was told of Tuesday at 6 pm, and enter her and that run again. There are two messages to her number. The first asks for the run, and the second calls it off.
5. **Should a call-off be trusted over a backup?** Call Ana off a run, restore a backup in which she's booked for it, and delete the run. She gets no message. That's wrong if the backup came from a browser where she was booked again.
6. **Should B lose a key session's guide to an easy run?** Ana runs up to 10 km a day, and has a 4 km easy run at 7 am and a 6 km tempo run at 6 pm. B leaves her the easy run, and says that the tempo run needs a guide.
7. **Should B carry a guide past a week that they miss?** If Ana is away only on March 20, B twice leaves both March 20 and March 27 with no guide. She hears of both.
8. **Should B repeat a race, and grow from it?** A week with a 30 km long run and a marathon gives another marathon and a 33 km long run. That run is up 3 km where her longest run's increase is 2 km, and no problem is announced.

The owner has already settled that nobody gets time to travel, and that "Fit all guides" doesn't look ahead. Both are as README.md says.

### What else was tried, and held

- **The proved rules, on the built page.** 627 random plans had relays, races, notice, time away, her own hours and runs across midnight. B, R, Undo, "Fit all guides" and about 1,200 accepted choices all agreed with a checker written apart from the code. For 198 runs with no guide, a search of every minute agreed on whether a guide or relay is offered that day.
- **Saved work:** backups that were cut short, empty, restored twice or began with a byte order mark, unreadable storage, full storage, and B in two tabs.
- **Keys and text:** C and T twice, Ctrl+Z and Ctrl+K inside a form, a capital B, and punctuation in names, contacts and meeting places.
- **Size.** With 2,600 sessions and 40 guides, no key or screen that was tried took over a second. The choices for a 200 km relay among 40 guides took about one.

A real screen reader, other browsers and a change of the clocks weren't tried.
