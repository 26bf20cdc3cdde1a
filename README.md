# Eight Unlabeled Thrusters

A deduction puzzle on a web page. The labels have floated off your capsule's eight switches, and one
nozzle is dead. Work out the wiring from a few test firings, and then watch an autopilot try to dock
by your diagram, mistakes and all.

It's written in Stet, whose pages are experimental, and has only been tried in Chromium.

    stet run --watch    # serves the page, and needs Node 22.15 or later
    stet test           # needs Chromium too
    stet prove
    stet release        # writes site/dist, to be served at the top of a site

## How to play

1. **Flip two switches and fire.** Three dials show the sum of the two nozzles' sideways push,
   fore–aft push and spin. A test costs 2 units of fuel, and replaying an old one is free.
2. **Read the log.** It checks each reading against your diagram, and counts the wirings that are
   still possible. Ground control will explain a reading if you ask.
3. **Label the nozzles,** by dragging, by pressing a label and then a nozzle, or with the keys that
   "How to play" lists. The dead nozzle gets the DEAD tag as well as its letter.
4. **Dock.** After a miss, you can go back to the diagram with the fuel that's left, or give up and
   see the wiring.

Docking earns a star. A wholly right diagram on the first flight earns a second, and doing that in
six tests without asking for help earns a third.

There are four models, from the symmetric Trainer to the Derelict, whose diagram has lost its
figures, and 9,999 numbered capsules of each. Share copies a link to yours. The browser keeps the
mission and your best stars.

## The rules, and what's proved

The rules are in site/src/rules. These are proved:

- **Each switch controls exactly one nozzle.** No two share a nozzle, and no nozzle is left without
  one. The player's diagram never has two letters on a nozzle either.
- **Every test costs a whole number of fuel units,** namely 2. The tank is never overdrawn, no pair
  is paid for twice, and a test that's refused changes nothing.
- **No two nozzles in a capsule have the same effect on the instruments,** and only the dead one has
  none.
- **The autopilot chooses its burns from the player's diagram alone.** Two missions with the same
  nozzles and the same labels get the same burns, whatever their real wiring, readings or fuel.
- **When the autopilot has a plan, it's right for the diagram.** On a capsule that's wired as the
  diagram says, each burn would push or spin in the intended direction and in no other.

The proofs about the autopilot assume that its code returns, without a number overflowing.

These are only tested:

- A nozzle's push and spin follow from its place and direction, and a reading is the sum of two.
- Six tests are always enough: A with B, C and D, and then E with F, G and H. That's tried on every
  one of the 39,996 capsules.
- The autopilot has a plan whichever nozzle is tagged as dead. A random hull is checked for that as
  it's built.
- The flight itself: that a right diagram docks, and when a wrong one crashes or drifts.
- The count of possible wirings, ground control's explanations, and the stars.
- All that the page shows and does, including sample pixels of each drawing. The tests run the
  sounds' code, but nobody has listened to them.

## Choices where the brief is silent

- The diagram shows where the nozzles are and how they point, so a label on a nozzle gives its
  switch both a position and a direction.
- The autopilot has no sensors, and has its own fuel. So a wrong diagram can dock by luck, as when
  it swaps two nozzles that only ever fire together.
- The real wiring is saved in the browser, where a determined player could read it.

## The code

In site/src, the files at the top hold the page's state, panels/ has its views, and art/ paints the
canvases.

The page uses Stet's look, icons, dialogs, toasts, shortcuts and data table, and extra/sortable's
`dragging`. It leaves out extra/sortable's lists and boards, since labels trade places on a drawing
and have no order. It also leaves out the shortcuts' help sheet, whose 19 rows fit in two sentences.
