# Eight Unlabeled Thrusters

A deduction puzzle on a web page. The labels have floated off your capsule's eight switches, and one
nozzle is dead. Work out the wiring from a few test firings, and then watch an autopilot try to dock
by your diagram, mistakes and all.

It's written in Stet, whose pages are experimental, and has only been tried in Chromium.

    stet run --watch    # serves the page, and needs Node 22.15 or later
    stet test           # needs Chromium too
    stet prove
    stet release        # writes site/dist, to be served at the top of a site

## How to play

1. **Flip two switches and fire.** Three dials show the sum of the two nozzles' sideways push,
   fore–aft push and spin. A test costs 2 units of fuel, and replaying an old one is free.
2. **Read the log.** It checks each reading against your diagram, and counts the wirings that are
   still possible. While the DEAD tag is in the tray, a test that would fit with the tag beside one of
   its letters says so, as in "fits if 8 is dead". Ground control will explain a reading if you ask.
3. **Label the nozzles,** by dragging, by pressing a label and then a nozzle, or with the keys that
   "How to play" lists. A nozzle's box, its circled number and its bell all take a label. The dead
   nozzle gets the DEAD tag as well as its letter.
4. **Dock.** A flight that has neither docked nor crashed after 18 seconds ends as "Adrift". After a
   miss, you can go back to the diagram with the fuel that's left, or give up and see the wiring.

Docking earns a star. A wholly right diagram on the first flight earns a second, and doing that in
six tests without asking for help earns a third. A capsule that you've left can be played afresh
from its link, but for two stars at most if you'd fired a test or had a label placed in it, and one
if you'd flown it.

There are five models, and 9,999 numbered capsules of each. They run from the symmetric Trainer to
the Derelict, whose diagram has lost its figures, and then the Lifeboat. Share copies a link to
yours. The browser keeps the mission, your best stars and which capsules you've played. Leaving a
mission that has work in it asks first.

### A foothold from ground control

While a letter or the DEAD tag is picked up, the tray offers "Ask ground control to place it". If the
readings settle that label, it moves to its right nozzle, as if you had moved it, and the page says
where it went. It costs the third star, and no fuel. Ground control places one label in each mission,
even if that one was right already, and you can move it afterwards like any other.

A label is settled when every wiring that fits the log has it on the same nozzle, even if only by
elimination. Your diagram and earlier flights don't count. Of any other label, ground control says
"The readings don't settle A yet". That moves nothing, costs nothing, and leaves the offer open.

The offer and "Explain" both name their price. They say "It costs no star now" once the third star is
out of reach: on a visit that's limited to fewer, after help that cost it, after a miss, or beyond six
tests or par.

### The Lifeboat

Its tests have to be planned. These rules take the place of the 2 units and the six tests above.

- **Its number fixes a chart of the 28 pairs.** Six are locked, and each of the others costs from 1
  to 5 units. The autopilot ignores both. Pressing a pair flips its switches, and never fires. Tab
  stops once on the chart, and the arrow keys move round it.
- **A pair that's locked or too dear is refused,** with the reason. Any other may be fired, and no
  test is left only when no unfired, unlocked pair can be paid for.
- **A survey** is six unlocked pairs that link the switches into two groups of four, such as AB BC CD
  and EF EG EH. **Par** is the cheapest survey's price, and the tank holds par plus 4. Good planning
  never needs luck: every survey at par leaves exactly one wiring.
- **The third star** needs the fuel spent to be par or less. One cheapest survey is shown once you've
  docked or given up.
- **A save is set aside** if its chart isn't its number's, its log has a locked pair, or its fuel
  doesn't match its log.

## The rules, and what's proved

The rules are in site/src/rules. These are proved:

- **Each switch controls exactly one nozzle.** No two share a nozzle, and no nozzle is left without
  one. The player's diagram never has two letters on a nozzle either.
- **Every test costs a whole number of fuel units:** 2, or in a Lifeboat its price on the chart. The
  tank is never overdrawn, no pair is paid for twice, no locked pair is fired, and a refused test
  changes nothing. At the diagram, any other pair fires if it can be paid for, and a test is left
  just when there's such a pair.
- **Par is the price of a chart's cheapest survey,** and the tank holds par plus 4. The survey that's
  named as cheapest has that price. That the code means by "survey" what "The Lifeboat" says above is
  only tested.
- **No two nozzles in a capsule have the same effect on the instruments,** and only the dead one has
  none. Each reading in the log is the sum of its two switches' real nozzles.
- **The autopilot chooses its burns from the player's diagram alone.** Two missions with the same
  nozzles and the same labels get the same burns, and the same green outline in the flight, whatever
  their real wiring, readings or fuel. Whether it docks is decided by flying the real capsule.
- **The autopilot's plan is right for the wiring that it's given.** On a capsule that's wired that
  way, each burn would push or spin in the intended direction and in no other. That it's given the
  diagram just as the player drew it is only tested.
- **Ground control places a label just when the readings settle it, and never wrongly.** While its
  offer is open, a settled label moves to its real nozzle, as if the player had moved it. No label
  that was right is disturbed, and neither the fuel nor the log changes. Asking about a label that
  isn't settled changes nothing at all.
- **Ground control places one label at most in a mission, and that mission never earns three stars.**
  Once it has, asking changes nothing, and the first two stars don't depend on having asked.
- **Nothing in a mission changes its wiring or its chart, and only a test touches the fuel or the
  log.** A mission never forgets a miss or a hint. Once the player has docked or given up, nothing in
  it changes at all.
- **While the player is working, a mission tells no more of its wiring than the readings do.** If two
  wirings both fit those, the rules give the page the same answers for both, even when ground control
  is asked to place a label.
- **Moving a label disturbs no other,** except a letter that's in the way, which trades places.
- **A saved mission is loaded only if it's consistent.** Its capsule and any chart are the ones for
  its number, its fuel matches its log, and its readings and any placed label are right. It can say
  "docked" only if its diagram docks, and "missed" or "given up" only if that's finished and doesn't.
  Honest play never leads to a mission that fails this check.
- **A mission's stars are given as "How to play" says above,** up to the limit that it began with.
  That's the limit which the records give its capsule, and package.stet lets nothing else begin one.
  Recording a mission lowers that capsule's limit as described there, and no other's, and never
  raises a limit. A model's best becomes the higher of its old best and that mission's stars. That a
  new player starts with no stars, and with a limit of three, is only tested.
- **The rule for the price of help is right.** It says that the third star is in reach just when
  docking by the right diagram would earn three. Help then costs that one star, and otherwise none. A
  star that's out of reach stays so. That "Explain" and the offer go by this rule is only tested.
- **The page boards a capsule only after finding no work to lose, or getting a yes from the player.**
  Spent fuel, a label on the diagram and ground control's placed label all count as work, until the
  wiring is shown. That the question is about the very mission that's replaced, and that nothing but
  boarding replaces a mission, is only tested.
- **An explanation lists every way that two nozzles could give a reading,** and no others, so the real
  one is among them.
- **The log never says "clash" of two right letters, unless DEAD is on a wrong nozzle.** With the tag
  right too, it says "fits". It says "fits if 8 is dead" just when the tag is in the tray, one of the
  test's letters is on 8, and the diagram would give that reading with the tag there.

Where the proofs stop:

- Apart from the rule on boarding, they're about the rules, and not about what the page draws or
  which rule it calls. They assume that the code finishes, without a number overflowing or the search
  for a hull going on forever.
- They don't cover the browser's storage. If it's full, the page says so, and a reload undoes what
  wasn't saved, even ground control's one label. If the saved stars can't be read, the limits on
  played capsules are lost with them. A mission is recorded when it's flown or left, so one whose save
  is lost before that doesn't lower its capsule's limit.
- A save that's edited into another that's consistent is accepted, as when a reading is erased and
  its fuel put back, ground control's answer is erased, or a best of one star is made three.
- The proof about clues covers just the questions and steps that are listed at the end of
  mission.stet. package.stet stops a view from asking any other, playing a copy of the mission,
  building a capsule from its number or reading the saved text. game.stet and the rules could still
  pass the wiring on, as could a new public field. A mission that an earlier page saved keeps its
  placed label, even if its readings don't settle that.
- That a Lifeboat's chart is no clue isn't proved. It rests on `chart_for`, which never looks at the
  capsule.

These are checked as the page runs:

- The saved mission and stars, each time that they're read. A save that breaks a rule is set aside,
  and the player is told. An open tab plays on with the mission that it had, and a new one starts on
  the first Trainer.
- A random hull, as it's built, to see that the autopilot has a plan whichever nozzle is tagged as
  dead. A test does that for the Trainer's.
- A Lifeboat's hull, as it's built, to see that no two pairs of its nozzles read alike.
- A chart, as it's drawn or loaded, to see that it has six locks and a survey.

These are only tested:

- A nozzle's push and spin follow from its place and direction.
- In the first four models, six tests are always enough: A with B, C and D, and then E with F, G and
  H. That's tried on every one of their 39,996 capsules, and a checksum shows that none has changed.
  Shared links and saved missions both depend on that.
- In a Lifeboat, every survey at par leaves exactly one wiring. That's tried on all 9,999, with a
  slow search that also confirms each par, and they have their own checksum. That dearer surveys do
  too is argued in shipyard.stet, and tried on a sample.
- The flight itself: that a right diagram docks, that the green outline always does, and when a
  wrong diagram crashes or drifts.
- That a mission reads back from its saved text, and that saves from earlier pages load as they were.
- That the offer stays gone after a reload and in a second tab, and that a tab which missed a change
  of capsule places nothing. A browser has no lock on its storage, so two tabs that ask within a few
  milliseconds of each other might both be answered.
- That each box's line on the diagram reaches its own nozzle's number, and keeps clear of the other
  numbers, boxes and lines. That's tried on all 495 ways to lay out each side of a hull.
- That a press or a drop on a drawn nozzle, by mouse or finger, counts as one on its box.
- That the price which is paid is the one that was shown, even if another tab has changed capsule,
  and that the cheapest survey stays hidden until the mission is over.
- The count of possible wirings, and that a diagram with wrong labels predicts the right sum, which
  decides whether they clash.
- That the page records each mission that's flown or left, and begins each mission from the newest
  saved records, even if the last mission's save is damaged or missing. Also that the hangar draws a
  capsule that hasn't been played.
- All that the page shows and does, including sample pixels of each drawing, and that two wirings
  which read alike look alike. The tests run the sounds' code, but nobody has listened to them.

## Choices where the brief is silent

- The diagram shows where the nozzles are and how they point, so a label on a nozzle gives its
  switch both a position and a direction.
- In the drawing, a press or a drop goes to the nearest circled number within 1.1 squares, which takes
  in the whole bell. A drop that's farther from every number, and on no box, peels the label off.
- Flights are free, since the autopilot has its own fuel. After a miss the player may fly again
  without limit, and see which nozzles really fire, at the price of two stars.
- The autopilot has no sensors. A wrong diagram may dock, for one star, as when it swaps two nozzles
  that only ever fire together.
- A capsule that's been left starts afresh, with a full tank, for fewer stars.
- Cheating outside the page doesn't matter. The browser's storage has the real wiring, a save that's
  edited consistently is accepted, and a second browser knows nothing of the first.
- Ground control explains a Trainer's first test unasked, and that costs no star.
- The star that a placed label costs stays lost if the capsule is left and played afresh, as an
  explanation's does. The fresh mission has its own offer.
- Where ground control placed a label stays in the tray for the rest of the mission, wherever the
  label goes, and counts as work. It isn't a reading, so the log's count of wirings ignores it.
- When ground control declines, the label is put down. That answer isn't saved, and goes once a label
  or a nozzle is chosen, or there's a new reading.
- No two pairs of a Lifeboat's nozzles read alike, so any survey solves it, whatever the wiring.
  Choosing the chart to suit the wiring would have made it a clue. So each reading has just one
  explanation, and the hard part is the plan.
- Locks and prices are drawn evenly, which gives pars from 6 to 20. The old recipe, AB AC AD EF EG
  EH, happens to make par in seven Lifeboats.
- Pressing a pair on the chart puts any other switches down, and pressing it again puts its own
  down. One that's locked or too dear can be pressed too, and Fire then gives the reason.

## The code

In site/src, the files at the top hold the page's state, panels/ has its views, and art/ paints the
canvases.

The page uses Stet's look, icons, dialogs, toasts, shortcuts and data table, and extra/sortable's
`dragging`. It leaves out extra/sortable's lists and boards, since labels trade places on a drawing
and have no order. It also leaves out the shortcuts' help sheet, whose 19 rows fit in two sentences.
The chart takes its arrow keys from extra/data_table/cells, but isn't a data table or its grid, since
it's a triangle of buttons, with no records to sort, select or edit.
