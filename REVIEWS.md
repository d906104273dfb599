# Reviews

## 2027-01-09, at 8288620

One small bug. I found no way to lose a kept roll, lower a best or get a wrong score.

### What was tried

All of it was on the built page in Chromium, mostly with its clock stepped by hand.

- 46 random sessions of notes, chores, silences, refits, replays, stops and keeps. All 184 rolls that were kept gave their listed scores on their listed pipes, and the books balanced.
- Two tabs, full and blocked storage, no network for the second thread, and killing the browser just after a keep, a new best and a removal.
- 25 odd files, with huge numbers, deep nesting, a byte order mark, an empty boiler and strange names, and the heaviest roll that's allowed.
- Keys behind the log and the rack, a 360-pixel phone, the edge of the 90 seconds, and half an hour of unbroken playing.

Nothing was judged by ear, and no other browser was tried.

### Bugs

**1. A file that can't be added is dropped without a word if a second one is chosen while it's being read.** It's minor, since the file is still on disk, and it takes a slow network or a huge roll.

- Input: keep a roll as "Triad". With the browser's cache empty, and the server taking 4 seconds to send `worker-jobs-*.js`, press "Open a roll" and choose the first 500 bytes of a download. Two seconds later, choose a good roll with a new name. Then try it with a whole download named "Triad" as the first file.
- Right answer: the first file gets "That file isn't a whole roll.", or a question about its name that waits for her answer. README.md says that each refusal says why, and that opening asks for another name.
- What happened: the second roll was listed, and the first wasn't. No refusal was seen for the cut file. The question about the name closed by itself within a twentieth of a second. It does that with no delay on the network too, if the first file is the roll of `test/largest_roll.py` renamed "Triad".

### For the owner to decide

Each was seen, and none breaks a rule in README.md. "The triad" is C4 E4 G4, held for a second on a fresh page.

1. **The ticket's rule has an exception that you haven't ruled on.** Play C6 E6 G6, widen the Main and the Midship run, replay and keep it. Both show a shortfall of 0, so the ticket would leave them off, but the rack lists both. The roll gives 95% with them and 66% without, so I'd keep the exception.
2. **A double click on "Play these notes again" plays a note.** In a window of 1280 by 900 or 1920 by 1000, the button lies over the keyboard, and the second click lands on a key. The triad's replay then says "67% in tune" with no "last time", and its page has the stray note in it.
3. **A performance of 88.1 seconds can be refused as "over 90 seconds".** That happens if she waits two seconds before opening the log. One of 89.5 seconds can be kept if she opens it at once, but its replay's page then can't.
4. **One early note can stop a performance from being kept.** Tap C5, wait 61 seconds and play the triad. It can't be kept or compared, and nothing warned her before she played.
5. **One stray note wipes a page that hasn't been kept.** Play the triad, close the log and tap a key. There's no way back to it.
6. **A new best can be left with an idle pipe.** Do the ticket's case 2 on a slow network, and reload as soon as the log says "A new best". The rack lists "Main and Aft run" until the roll is bettered again.
7. **Rounding can name the wrong bottleneck.** A tap of C4 F5 G6 names the Midship run, by 9 units to the Main's 3. Held for a second, it names the Main, so README.md's example is true only of a short chord.

## 2027-01-09, a second look, at e777d6f

One more small bug, in downloading. I too found no way to lose a kept roll, lower a best or get a wrong score.

### What was tried

The first review covered the rules, so this one tried the page's dealings with the browser. It used the built page in headless Chromium on Linux, mostly in real time.

- The sound, by measuring it: three sample rates, a sagging chord, a cold whistle coming into tune, 29 whistles at once, a hidden tab, and sound that the browser has suspended.
- Double clicks and double taps on ten buttons, two fingers at once, dragging off the keys, the keys of other languages, keys while the volume has the focus, and keys that land just as the log opens.
- Real downloads of oddly named rolls, canceling the file chooser, and choosing the same file twice.
- Reloading or closing the tab just after a removal, killing the browser twice running and with two tabs open, and coming back with the Back button to a rack that had changed.
- Plain http, the site's own content security policy, and six window sizes from 320 pixels wide.
- The three tunes to their ends, stoked and unstoked, then kept and bettered, and sorting the log's tables.

Touch was emulated, nothing was judged by ear, and no other browser was tried.

### Bugs

**1. A roll whose name takes 235 bytes or more isn't downloaded, and the page says nothing.** It's minor. The roll stays in the rack, and only a name full of flags or of stacked letters is that long. A Malayalam title of seven words took 216 bytes, and was saved.

- Input: play a note, and keep it under a name of 30 flags (🇬🇧), or of की 40 times. Press its "Download" in "My rolls".
- Right answer: a file that holds the roll. README.md allows a name of 40 characters and 2,560 bytes, counts a flag as one, and says that a kept roll can be downloaded for a friend.
- What happened: no file was saved, and there was no message. With 29 flags, or a name of 234 bytes, there was a file. A browser with a window may ask for another file name, which couldn't be tried here.

### For the owner to decide

Each was seen, and none breaks a rule in README.md.

1. **Playing along with the mouse can wipe a tune's page before it's read.** Start "Oh! Susanna", and click C4 twice a second through its end. The log opens by itself, the next click closes it, and the one after that begins a new page. The log was up for about half a second. It's the first review's fifth item, but here she never asked to open or close the log.
2. **One finger can push her real chords out of the log.** Hold C4 E4 G4 for two seconds. Then slide from C5 to G6 four times, at a fiftieth of a second a key. "Biggest chords" has five rows such as E5 F5 G5 A5 B5, and no C4 E4 G4, since each valve stays open for a tenth of a second. SPEC.md promises to show what starved her biggest chords.
3. **On a touch screen, Stoke and Drain do nothing while another finger holds a key.** They aren't dimmed, and they work once it's lifted. Chores belong between phrases, but this means that she can't begin one as the last note ends.
4. **Names can look the same, or blank.** "a b" and the same with two spaces are both kept, and look alike in the rack. "Oh! Susanna" with two spaces is kept too, and so is a name that's only a zero-width space.
5. **Shift+L doesn't open the log on a Russian keyboard,** though the playing keys work there.
