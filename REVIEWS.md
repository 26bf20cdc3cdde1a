# Reviews

## 2027-01-08, at 2ee1b69

One small bug, which needs a damaged save. None was found in ordinary play.

### Bug: after a damaged save, Trainer 11 forgets that it's been played

- **Input.** On a first visit, stick G H E C A B D F on nozzles 1 to 8 and DEAD on 1. Dock, and give
  up to see the wiring. Open `/?capsule=trainer-3` and then `/?capsule=trainer-11`, which rightly
  says "Played before: 1 star at most". Cut the browser's "mission" text to 200 characters, leave
  "records" alone, and reload. Copy out the wiring that was shown, with DEAD on 8, and dock.
- **Right answer.** One star. README.md gives a capsule that you've flown one star at most, and the
  undamaged records still list Trainer 11 as flown.
- **What it did.** It warned that the mission couldn't be read, and opened Trainer 11 with no "Played
  before". Docking earned three stars, which were saved as the Trainer's best.

### For the owner to decide

Each of these was seen, and most are gaps that README.md or a claim already names.

- **Right letters can "clash".** In Trainer 11, fire EF, and stick E on 3 and F on 8, which are both
  right. The log says "clash" until DEAD is on 8 too, which may lead a player to move a right label.
- **Dragging a label onto the offer peels it off.** "Ask ground control to place it" shows during a
  drag, but dropping G there from nozzle 1 sends G to the tray, and asks nothing.
- **The wiring can be collected a label at a time.** Ask, leave the capsule, and come back by its
  link. Eight rounds in Trainer 11 gave the whole wiring with no test fired, and two stars.
- **With the storage full, a reload gives the offer back.** The page does say that it couldn't save.
  Erasing the placement from the save by hand gives it back too.
- **Two tabs that ask in the same millisecond are both answered,** in 15 scripted tries of 15. Both
  then settle on one answer, and the other label goes back. A person is unlikely to manage it.

### What was tried

The built page was driven in Chromium by mouse, keys and emulated touch, from 320 to 1920 pixels wide.

- Forty random missions across the five models, against a separate brute-force model: the readings
  from the nozzles' described places, fuel, refusals, par, the count of wirings, the placed label, and
  the stars for a right diagram. All agreed. The slowest "Or guess the rest" took 46 ms.
- Double presses where one button replaces another, a held Enter, keys behind a dialog and during a
  drag, and the offer by keyboard and by touch. No work was lost.
- A second tab, a frozen tab and one brought back by Back, each while the capsule changed. Also the
  three old missions, cut and forged saves, a full storage, and twelve odd links.
- Pictures of the lines in Lifeboat 1813 and Prototype 333. Each keeps clear of the other numbers.

Not tried: a real phone, a screen reader, sound, or any other browser.

### What's called proved

In a scratch copy, all 114 claims were still proved after these three slips were made together. The
committed code has none of them, and README.md now says that these jobs are only tested.

- The mission gave the autopilot a diagram with nozzle 1 dead, wherever the player had put the tag.
- "Fix the diagram" replaced the mission with a new Trainer 11, without asking.
- A new player's records began with a capsule already flown, and so limited to one star.

## 2027-01-08, at 37424f6

No new bug was found. This review looked where the one above didn't, mostly at the flight, at other
ways of pressing and typing, and at the browser's settings. The code hasn't changed since, so the bug
above is still open.

### For the owner to decide

Each of these was seen. None breaks a rule in SPEC.md or README.md.

- **A flight stops at 18 seconds and says "Adrift", even just short of the station.** In Derelict 183,
  stick D B G A H C E F on nozzles 1 to 8 and DEAD on 4, and dock. The capsule stops beside the port,
  with no star, though it would have latched 1.1 seconds later. That happened in 2 of 126,000 wrong
  diagrams. Another 2,143 were "Adrift" within three seconds of a crash, as in Trainer 7 with
  E G C D B H A F and DEAD on 5. README.md doesn't mention the time limit.
- **The nozzle in the drawing doesn't take a label.** The tray says "Drag a label to its nozzle", but
  only the nozzle's box counts. In Trainer 11, dragging A from box 1 to the circled 5 sends A to the
  tray. Pressing a label and then the circled 5 does nothing.
- **Help still "costs the third star" when that star is gone.** Fire a test in Trainer 11, leave, come
  back, and fire two more. The page says "2 stars at most", yet "Explain" and the offer both name the
  price, which may put a stuck player off help that's free.
- **One damaged character loses all the stars and limits,** a gap that README.md names. Dock Trainer
  11, leave it, and cut the last character off the browser's "records" text. After a warning, Trainer
  11 is no longer "Played before". The old text is kept as "records.unread", but the page has no way
  to get it back.
- **On a phone, "Fix the diagram" goes to the top of the page.** At 390 by 844, the diagram is then
  1,340 pixels further down.

### What was tried

- The flight, by calling the rules from a scratch copy. A right diagram docks in all 49,995 capsules.
  The wrong diagrams were 84 near misses in each of the first 300 capsules of each model: two letters
  swapped, the DEAD tag moved, or both. None panicked, and no crash sent the capsule's center through
  the station. The two examples above were then flown on the built page.
- The shipyard's tests as JavaScript, which the gate runs natively. Every capsule and chart has the
  same checksum there, so the page's capsules are the ones that those tests cover.
- Which button comes up under the pointer after a press, in 15 window sizes. "Or guess the rest" can
  replace "Or peel it off", and "Board" can cover a model, but the second press of a double click was
  ignored for both, as was a double tap on the first.
- Two fingers on two labels, a tap that slips, a canceled touch, the right button, and the wheel during
  a drag. Also Caps Lock, Ctrl, Alt, the number pad, AZERTY's digits, and a mission by Tab and Enter
  alone. No label went astray. With a Cyrillic layout, a letter's shortcut does nothing.
- Storage that's blocked, or wiped from another tab, and records that list all 49,995 capsules as
  played (3.5 MB). With those, loading, docking and boarding each took about 0.3 seconds or less.
- Leaving in mid-flight, which keeps the stars, two tabs watching one flight, and a reload while the
  page asks whether to board.
- Pictures in forced colors and with a 24-pixel font, both playable, and the names in the accessibility
  tree. The sounds were logged through a whole flight: each starts on time, and none while muted.

Not tried: a real phone, a real screen reader, listening to the sounds, or any browser but Chromium.
What README.md calls proved wasn't checked again, as the issue asked.
