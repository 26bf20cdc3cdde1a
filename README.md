# Eight Unlabeled Thrusters

This is a deduction puzzle on a web page. The labels have floated off your capsule's eight switches,
and one nozzle is dead. You work out the wiring from a few test firings, and then watch an autopilot
try to dock by your diagram, mistakes and all.

To start it, run `stet run --watch`, which needs Node 22.15 or later, and open the address that it
prints. It's written in Stet, whose pages are experimental, and has only been tried in Chromium.

## A first game

A first visit opens Trainer 11, as does the link `/?capsule=trainer-11`. Each nozzle's box on the
diagram has three figures: its sideways push, its fore–aft push and its spin.

1. Flip switches A and B, and press Fire. The dials read −1 −1 −2, and ground control says that this
   must be nozzles 5 and 6, either way round.
2. Fire A and C. They read 0 0 +2, which is nozzles 4 and 5 added together. Only 5 is in both tests,
   so A is 5, B is 6 and C is 4.
3. Fire A and D. They read −1 −1 +4, which is nozzles 5 and 7, so D is 7.
4. Fire E and G, which read +1 −1 −4, and then E and H, which read +2 0 0. The first is nozzles 1
   and 3, and the second is 2 and 3, so E is 3, G is 1 and H is 2.
5. That leaves nozzle 8 for F. The other seven have all pushed, so 8 is the dead one.
6. Drag G, H, E, C, A, B, D and F to nozzles 1 to 8, and DEAD to 8. Every test in the log says
   "fits".
7. Press "Dock by this diagram". The flight ends with "Hard dock!" and three stars.

## How to play

### Tests

Each switch controls exactly one nozzle, and no two nozzles have the same effect on the dials. Only
the dead one has none. A test fires two switches, and the dials show the sum of their nozzles. It
costs 2 units of fuel, and replaying an old one is free.

The log counts the wirings that fit the readings, and checks each reading against your diagram.
While DEAD is in the tray, a test that would fit with DEAD beside one of its letters says so, as in
"fits if 8 is dead".

### Labels

The diagram shows where the nozzles are and how they point, so a label gives its switch both a
position and a direction. The dead nozzle gets the DEAD tag as well as its letter. Moving a label
disturbs no other, except that a letter in its way trades places with it.

You can drag a label, press it and then a nozzle, or use the keys that the page's "How to play"
lists. A nozzle's box takes a label, and so does the nearest circled number within 1.1 squares,
which includes the whole bell. A drop anywhere else peels the label off.

### The flight

The autopilot has no sensors, and chooses its burns from your diagram alone. It has its own fuel, so
flights are free. A wrong diagram may still dock, as when it swaps two nozzles that only ever fire
together. A flight that has neither docked nor crashed after 18 seconds ends as "Adrift".

A miss shows which nozzles really fire. You can then go back to the diagram with the fuel that's
left, as often as you like, or give up and see the wiring.

### Stars

Docking earns a star. A wholly right diagram on the first flight earns a second, and doing that in
six tests or fewer, without help, earns a third.

A capsule that you've left starts afresh from its link, with a full tank. It can then earn two stars
at most if you'd fired a test or had a label placed in it, and one if you'd flown it. A mission is
recorded only when it's flown or left, so one whose save is lost before that lowers no limit.

### Help from ground control

There are two kinds of help, and each names its price. Help costs the third star, and no fuel. The
page says "It costs no star now" once that star is out of reach: on a visit that's limited to fewer,
after help that cost it, after a miss, or beyond six tests or par.

An **explanation** lists the nozzles that could have given a reading. A Trainer's first test is
explained unasked, and that costs nothing.

A **placement** moves one label to its right nozzle, as if you had moved it. Pick up a letter or
DEAD, and press "Ask ground control to place it".

- The label has to be *settled*, which means that every wiring that fits the log has it on the same
  nozzle, even if only by elimination. Your diagram and earlier flights don't count.
- Each mission has one placement, and starting afresh gives another. It's used up even if the label
  was right already. You can move the label afterwards, and the tray goes on saying where it
  belongs. A placement isn't a reading, so the log's count of wirings ignores it.
- Of any other label, ground control says "The readings don't settle A yet", and the label is put
  down. That moves nothing and costs nothing, and you can ask again. The message isn't saved, and
  goes once a label or a nozzle is chosen, or there's a new reading.

### Capsules and saving

There are five models, with 9,999 numbered capsules of each. They run from the symmetric Trainer to
the Derelict, whose diagram has lost its figures, and then the Lifeboat. "New capsule" draws one
that you haven't played, while there is one, and Share copies a link to yours.

The page asks before you leave a mission that has work in it. Spent fuel, a label on the diagram and
a placement all count as work, until the wiring is shown.

The browser keeps the mission, each model's best stars and which capsules you've played. A save that
breaks a rule is set aside, and you're told. An open tab then plays on with the mission that it had,
and a new one starts on Trainer 11. If the saved stars can't be read, the limits on played capsules
are lost with them. A mission from an earlier page keeps its placement, even if its readings don't
settle that. If the storage is full, the page says so, and a reload undoes what wasn't saved, even a
placement.

Cheating outside the page doesn't matter. The storage has the real wiring, a second browser knows
nothing of the first, and a save that's edited consistently is accepted, as when a reading is erased
and its fuel put back, a placement is erased, or a best of one star is made three.

### The Lifeboat

A Lifeboat's tests have to be planned. These rules take the place of the 2 units and the six tests.

- Its number fixes a **chart** of the 28 pairs. Six are locked, and each of the others costs from 1
  to 5 units. Locks and prices are drawn evenly, and the autopilot ignores both.
- A pair that's locked or too dear is refused, and Fire gives the reason. Any other may be fired, so
  you run out of tests only when no unfired, unlocked pair can be paid for.
- A **survey** is six unlocked pairs that link the switches into two groups of four, such as AB BC
  CD and EF EG EH. No two pairs of a Lifeboat's nozzles read alike, so each reading has one
  explanation, and any survey finds the wiring. A chart that was chosen to suit the wiring would
  have been a clue.
- **Par** is the cheapest survey's price, which runs from 6 to 20. The tank holds par plus 4, and
  the third star needs you to spend par or less. AB AC AD EF EG EH makes par in just seven
  Lifeboats. One cheapest survey is shown once you've docked or given up.
- Pressing a pair on the chart, even a refused one, puts just its switches up, and never fires.
  Pressing it again puts them down. Tab stops once on the chart, and the arrow keys move round it.

## What is proved

`stet prove` shows that these hold for every input.

- **Wiring and readings follow the first paragraph of "Tests".** No two switches share a nozzle, and
  no nozzle is left without one.
- **Fuel is charged as described, in whole units.** The tank is never overdrawn, no pair is paid for
  twice, and a refused test changes nothing. A pair fires, and a test is left, just when the rules
  say.
- **A Lifeboat's par and tank are right,** and the survey that's named as cheapest costs par.
- **The rule for moving a label holds,** and no nozzle ever has two letters.
- **The log never says "clash" of two right letters, unless DEAD is on a wrong nozzle.** With DEAD
  right too, it says "fits". It says "fits if 8 is dead" just when "Tests" says that it does.
- **An explanation lists every way to get its reading,** and no others, so the real one is there.
- **A label is placed just when the rules say, and never wrongly.** No label that was right is
  disturbed, and an ask that places nothing changes nothing.
- **The same nozzles and labels always get the same burns,** and the same green outline in the
  flight, whatever the real wiring, readings or fuel. Flying the real capsule decides whether it
  docks.
- **The autopilot's plan is right for the wiring that it's given.** On a capsule that's wired that
  way, each burn would push or spin in the intended direction and in no other.
- **A mission's stars are counted as described,** up to the limit that the records gave the mission,
  and package.stet lets nothing else begin one. Recording a mission lowers its own capsule's limit
  by the rule, changes no other, and never raises one. A model's best becomes the higher of its old
  best and that mission's stars.
- **The rule for the price of help is right.** The third star is in reach just when docking by the
  right diagram would earn three. Help then costs that one star, and otherwise none. A star that's
  out of reach stays so.
- **A mission's wiring and chart never change,** and only a test touches the fuel or the log. A
  mission never forgets a miss or help. Once you've docked or given up, nothing in the mission
  changes at all.
- **While you're working, a mission tells no more of its wiring than the readings do.** If two
  wirings both fit those, the rules give the page the same answers for both, even when it asks for a
  placement.
- **A saved mission is loaded only if it's consistent,** as honest play always leaves it. Its
  capsule and any chart are its number's, its fuel matches its log, its log has no locked pair, and
  its readings and placement are right. It says "docked" only if its diagram docks, and "missed" or
  "given up" only if that's finished and doesn't.
- **The page boards a capsule only after finding no work to lose, or getting your yes.**

Apart from the last, the proofs are about the rules, and not about what the page draws, which rule
it calls or the browser's storage. They assume that the code finishes, without a number overflowing
or the search for a hull going on forever.

The proof of secrecy covers just the questions and steps in site/src/rules/mission/secrecy.stet.
package.stet stops a view from asking any other, playing a copy of the mission, building a capsule
from its number or reading the saved text. game.stet and the rules could still pass the wiring on,
as could a new public field. That a chart is no clue isn't proved, and rests on `chart_for`, which
never looks at the capsule.

Some things are checked each time that the page makes or reads them. Those are the saves, that a
random hull has an autopilot's plan whichever nozzle is tagged as dead, that no two pairs of a
Lifeboat's nozzles read alike, and that a chart has six locks and a survey.

## What is only tested

`stet test`, which needs Chromium, tries these on examples.

- **Capsules.** A nozzle's push and spin follow from its place and direction, and the Trainer's hull
  has a plan whichever nozzle is dead. In all 39,996 capsules of the first four models, AB AC AD EF
  EG EH leaves one wiring. Checksums show that no capsule or chart has changed, which links and
  saves depend on.
- **Surveys.** The code means by "survey" what "The Lifeboat" does. In all 9,999 Lifeboats, a slow
  search confirms par, and every survey at par leaves one wiring. That dearer ones do too is argued
  in shipyard.stet, and tried on a sample.
- **The log.** Its count of wirings is right, and a diagram with wrong labels predicts the right
  sum, which decides whether they clash.
- **The flight.** The autopilot is given the diagram just as you drew it. A right diagram docks, the
  green outline always does, and wrong ones crash or drift where they should.
- **Prices.** Both kinds of help name the price that the rule gives. A test costs what was shown,
  even if another tab has changed capsule. The cheapest survey stays hidden until the mission is
  over.
- **Saves.** A mission reads back from its text, and saves from earlier pages load as they were.
- **Records.** A new player has no stars, and a limit of three. The page records each mission when
  it should, and begins each from the newest records, even if the last save is damaged or missing.
- **Boarding.** "New capsule" draws as described. The question is about the very mission that's
  replaced, and nothing but boarding replaces one.
- **Tabs.** A placement stays used after a reload and in a second tab, and a tab that missed a
  change of capsule places nothing. A browser has no lock on its storage, so two tabs that ask
  within a few milliseconds of each other might both be answered.
- **The diagram.** A drawn nozzle acts as its box does, by mouse or finger. In all 495 layouts of a
  hull's side, each box's line reaches its own number, and keeps clear of the other numbers, boxes
  and lines.
- **The page.** The tests play the first game above, read what the page shows, sample each drawing's
  pixels, and see that two wirings which read alike look alike. They run the sounds' code, but
  nobody has listened to it.

## The code

In site/src, the files at the top hold the page's state, rules/ has the rules, panels/ has the
views, and art/ paints the canvases. rules/budget.stet and panels/model_look.stet have how a
Lifeboat differs. Tests are beside their code, and player.tests has the helpers for those of the
page. `stet release` writes site/dist, which has to be served at the top of a site.

The page uses Stet's look, icons, dialogs, toasts, shortcuts and data table, and extra/sortable's
`dragging`. It leaves out extra/sortable's lists and boards, since labels trade places on a drawing
and have no order. It also leaves out the shortcuts' help sheet, whose 19 rows fit in two sentences.
The chart takes its arrow keys from extra/data_table/cells, but isn't a data table or its grid,
since it's a triangle of buttons, with no records to sort, select or edit.
