# Reviews

## 2027-01-08, at 2ee1b69

One small bug, which needs a damaged save. None was found in ordinary play.

### Bug: after a damaged save, Trainer 11 forgets that it's been played

- **Input.** On a first visit, stick G H E C A B D F on nozzles 1 to 8 and DEAD on 1. Dock, and give
  up to see the wiring. Open `/?capsule=trainer-3` and then `/?capsule=trainer-11`, which rightly
  says "Played before: 1 star at most". Cut the browser's "mission" text to 200 characters, leave
  "records" alone, and reload. Copy out the wiring that was shown, with DEAD on 8, and dock.
- **Right answer.** One star. README.md gives a capsule that you've flown one star at most, and the
  undamaged records still list Trainer 11 as flown.
- **What it did.** It warned that the mission couldn't be read, and opened Trainer 11 with no "Played
  before". Docking earned three stars, which were saved as the Trainer's best.

### For the owner to decide

Each of these was seen, and most are gaps that README.md or a claim already names.

- **Right letters can "clash".** In Trainer 11, fire EF, and stick E on 3 and F on 8, which are both
  right. The log says "clash" until DEAD is on 8 too, which may lead a player to move a right label.
- **Dragging a label onto the offer peels it off.** "Ask ground control to place it" shows during a
  drag, but dropping G there from nozzle 1 sends G to the tray, and asks nothing.
- **The wiring can be collected a label at a time.** Ask, leave the capsule, and come back by its
  link. Eight rounds in Trainer 11 gave the whole wiring with no test fired, and two stars.
- **With the storage full, a reload gives the offer back.** The page does say that it couldn't save.
  Erasing the placement from the save by hand gives it back too.
- **Two tabs that ask in the same millisecond are both answered,** in 15 scripted tries of 15. Both
  then settle on one answer, and the other label goes back. A person is unlikely to manage it.

### What was tried

The built page was driven in Chromium by mouse, keys and emulated touch, from 320 to 1920 pixels wide.

- Forty random missions across the five models, against a separate brute-force model: the readings
  from the nozzles' described places, fuel, refusals, par, the count of wirings, the placed label, and
  the stars for a right diagram. All agreed. The slowest "Or guess the rest" took 46 ms.
- Double presses where one button replaces another, a held Enter, keys behind a dialog and during a
  drag, and the offer by keyboard and by touch. No work was lost.
- A second tab, a frozen tab and one brought back by Back, each while the capsule changed. Also the
  three old missions, cut and forged saves, a full storage, and twelve odd links.
- Pictures of the lines in Lifeboat 1813 and Prototype 333. Each keeps clear of the other numbers.

Not tried: a real phone, a screen reader, sound, or any other browser.

### What's called proved

In a scratch copy, all 114 claims were still proved after these three slips were made together. The
committed code has none of them, and README.md now says that these jobs are only tested.

- The mission gave the autopilot a diagram with nozzle 1 dead, wherever the player had put the tag.
- "Fix the diagram" replaced the mission with a new Trainer 11, without asking.
- A new player's records began with a capsule already flown, and so limited to one star.
