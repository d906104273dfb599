# Reviews

## 2027-01-09, at 8288620

One small bug. I found no way to lose a kept roll, lower a best or get a wrong score.

### What was tried

All of it was on the built page in Chromium, mostly with its clock stepped by hand.

- 46 random sessions of notes, chores, silences, refits, replays, stops and keeps. All 184 rolls that were kept gave their listed scores on their listed pipes, and the books balanced.
- Two tabs, full and blocked storage, no network for the second thread, and killing the browser just after a keep, a new best and a removal.
- 25 odd files, with huge numbers, deep nesting, a byte order mark, an empty boiler and strange names, and the heaviest roll that's allowed.
- Keys behind the log and the rack, a 360-pixel phone, the edge of the 90 seconds, and half an hour of unbroken playing.

Nothing was judged by ear, and no other browser was tried.

### Bugs

**1. A file that can't be added is dropped without a word if a second one is chosen while it's being read.** It's minor, since the file is still on disk, and it takes a slow network or a huge roll.

- Input: keep a roll as "Triad". With the browser's cache empty, and the server taking 4 seconds to send `worker-jobs-*.js`, press "Open a roll" and choose the first 500 bytes of a download. Two seconds later, choose a good roll with a new name. Then try it with a whole download named "Triad" as the first file.
- Right answer: the first file gets "That file isn't a whole roll.", or a question about its name that waits for her answer. README.md says that each refusal says why, and that opening asks for another name.
- What happened: the second roll was listed, and the first wasn't. No refusal was seen for the cut file. The question about the name closed by itself within a twentieth of a second. It does that with no delay on the network too, if the first file is the roll of `test/largest_roll.py` renamed "Triad".

### For the owner to decide

Each was seen, and none breaks a rule in README.md. "The triad" is C4 E4 G4, held for a second on a fresh page.

1. **The ticket's rule has an exception that you haven't ruled on.** Play C6 E6 G6, widen the Main and the Midship run, replay and keep it. Both show a shortfall of 0, so the ticket would leave them off, but the rack lists both. The roll gives 95% with them and 66% without, so I'd keep the exception.
2. **A double click on "Play these notes again" plays a note.** In a window of 1280 by 900 or 1920 by 1000, the button lies over the keyboard, and the second click lands on a key. The triad's replay then says "67% in tune" with no "last time", and its page has the stray note in it.
3. **A performance of 88.1 seconds can be refused as "over 90 seconds".** That happens if she waits two seconds before opening the log. One of 89.5 seconds can be kept if she opens it at once, but its replay's page then can't.
4. **One early note can stop a performance from being kept.** Tap C5, wait 61 seconds and play the triad. It can't be kept or compared, and nothing warned her before she played.
5. **One stray note wipes a page that hasn't been kept.** Play the triad, close the log and tap a key. There's no way back to it.
6. **A new best can be left with an idle pipe.** Do the ticket's case 2 on a slow network, and reload as soon as the log says "A new best". The rack lists "Main and Aft run" until the roll is bettered again.
7. **Rounding can name the wrong bottleneck.** A tap of C4 F5 G6 names the Midship run, by 9 units to the Main's 3. Held for a second, it names the Main, so README.md's example is true only of a short chord.
