// One game, from a full tank to the docking. Only this file sees the real wiring until it's flown.
import json { Json }
import ./autopilot { Burn }
import ./budget { full_tank, is_within_allowance, price_on }
import ./capsule { Capsule, Reading }
import ./chart { Chart }
import ./deduction { fits }
import ./diagram { Diagram, Label, keeps_other_labels }
import ./flight { Flight, Outcome }
import ./hull { Hull, NozzleId }
import ./shipyard { Serial }
import ./wiring { Pair, Switch, Wiring, all_pairs }

pub type StarLimit = Int where 1 <= it <= 3
pub type Stage = working | missed | docked | given_up
pub type Refusal = launched | already_tested | locked | out_of_fuel

// A label that ground control has placed, and the nozzle that it went on.
pub data Placement { label: Label, nozzle: NozzleId }

pub type Mission {
  pub readonly serial: Serial,
  capsule: Capsule,
  pub readonly fuel: Int,
  pub readonly readings: List<Reading> = [],
  pub readonly diagram: Diagram = Diagram(),
  // The tests that ground control has been asked to explain.
  pub readonly hints: List<Pair> = [],
  // This stays as it is, wherever the player moves that label afterwards. An older save may have
  // one that its readings don't settle.
  pub readonly placement: Placement? = none,
  pub readonly has_missed: Bool = false,
  pub readonly stage: Stage = :working,
  // This is lower if the player has tested or flown the same capsule before.
  pub readonly star_limit: StarLimit = 3,
  pub readonly chart: Chart? = none,
}
  claim (@chart is not none) == @serial.model.has_chart()
  // No locked pair is ever tested.
  claim every reading in @readings { price_on(@chart, reading.pair) is not none }
  // Every test has been paid for at its price, and the tank is never overdrawn.
  claim @fuel >= 0
    and @fuel
      == full_tank(@serial.model, @chart)
        - @readings.sum(reading => price_on(@chart, reading.pair) else 0)
  // The instruments never lie.
  claim every reading in @readings { reading == @capsule.fire(reading.pair) }
  // Nor does ground control.
  claim if @placement is some(placed) {
    match placed.label {
      :letter(switch) => placed.nozzle == @capsule.wiring.nozzles[Int(switch)]
      :dead => placed.nozzle == @capsule.wiring.dead
    }
  }
  // No fuel is spent on a pair that has been fired already.
  // allow(slow-guard): there are only 28 pairs.
  claim every later in 0..@readings.size {
    every earlier in 0..later { @readings[earlier].pair != @readings[later].pair }
  }
  // Only a finished diagram is ever flown, and a miss is always on the record.
  claim @stage == :working or @diagram.is_finished()
  claim if @stage is :missed | :given_up { @has_missed }
  // No step changes the puzzle: its nozzles, its real wiring, its serial number or its chart.
  claim every method { identical(@capsule, old @capsule) and @serial == old @serial }
  claim every method { identical(@chart, old @chart) }
  // Only a test touches the fuel or the log, and a label moves only when the player says so.
  claim every method except [fire] { @fuel == old @fuel and @readings == old @readings }
  claim every method except [move_label, ask_to_place] { identical(@diagram, old @diagram) }
  // Ground control places a label only when it's asked to, and never a second.
  claim every method except [ask_to_place] { @placement == old @placement }
  claim every method {
    if old @placement is not none { @placement == old @placement }
  }
  // A miss or a hint is never forgotten, so a star that it cost can't be won back.
  claim every method {
    if old @has_missed { @has_missed }
  }
  claim every method {
    every pair in old @hints { @hints.has(pair) }
  }
  claim every method { @star_limit == old @star_limit }
  claim every method {
    if @is_third_star_in_reach() { old @is_third_star_in_reach() }
  }
  // Once the player may have seen the wiring, nothing changes at all.
  claim every method {
    if old @answer() is not none { identical(self, old self) }
  }
  // Honest play never leads to a mission that `from_saved` would turn away.
  claim every method {
    if old @is_genuine() { @is_genuine() }
  }

pub Mission is Json

pub fn Mission.new(serial: Serial, star_limit: StarLimit = 3) -> Mission {
  claim result.serial == serial and result.star_limit == star_limit and result.is_genuine()
  claim result.stage == :working and not result.has_missed and result.diagram == Diagram()
  claim result.readings.is_empty() and result.hints.is_empty() and result.placement is none

  chart = shipyard.chart_for(serial)
  fuel = full_tank(serial.model, chart)
  Mission { serial, capsule: shipyard.build(serial), chart, fuel, star_limit }
}

// Saved text may have been changed by hand. Decoding it tests the claims on the mission's types,
// and this adds the rest.
pub fn Mission.from_saved(text: Str) -> Mission? {
  claim if result is some(mission) {
    mission.capsule == shipyard.build(mission.serial)
      and mission.chart == shipyard.chart_for(mission.serial)
      and (mission.stage == :working) == (mission.flight() is none)
      and (mission.stage == :docked) == (mission.flight()?.outcome == Outcome.docked)
  }

  claim if json.try_decode<Mission>(text) is some(mission) and mission.is_genuine() {
    result == mission
  }

  mission = try json.try_decode<Mission>(text)
  if mission.is_genuine() { mission } else { none }
}

// Whether the capsule and the chart are those that the serial number gives, and the stage is how
// its flight ended. These aren't claims on the type, since the proofs about secrecy have to compare
// any two wirings.
fn Mission.is_genuine(self) -> Bool {
  if @capsule != shipyard.build(@serial) or @chart != shipyard.chart_for(@serial) { return false }
  if @stage == :working { return true }
  flown = @attempt() else return false
  (flown.outcome == :docked) == (@stage == :docked)
}

pub fn Mission.hull(self) -> Hull { @capsule.hull }

pub fn Mission.reading_for(self, pair: Pair) -> Reading? {
  @readings.first_where(reading => reading.pair == pair)
}

// This is none if the pair is locked.
pub fn Mission.price_of(self, pair: Pair) -> Int? {
  claim if @chart is some(chart) { result == chart.price_of(pair) } else { result == 2 }

  price_on(@chart, pair)
}

pub fn Mission.tank(self) -> Int {
  claim match @serial.model {
    :trainer => result == 16
    :freighter => result == 14
    :prototype | :derelict => result == 12
    :lifeboat => @chart is some(chart) and result == chart.par() + 4
  }

  full_tank(@serial.model, @chart)
}

pub fn Mission.spent(self) -> Int { @tank() - @fuel }

// Why this pair can't be fired now, if it can't.
pub fn Mission.refusal(self, pair: Pair) -> Refusal? {
  if @stage != :working { return :launched }
  if @readings.any(reading => reading.pair == pair) { return :already_tested }
  price = @price_of(pair) else return :locked
  if @fuel < price { return :out_of_fuel }
  none
}

// Whether the pair is unfired and unlocked, and can be paid for.
spec fn Mission.can_buy(self, pair: Pair) -> Bool {
  is_new = every reading in @readings { reading.pair != pair }
  is_new and @price_of(pair) is some(price) and price <= @fuel
}

pub fn Mission.has_test_left(self) -> Bool {
  claim result == (@stage == :working and any pair: Pair { @can_buy(pair) })

  all_pairs.any(pair => @refusal(pair) is none)
}

// Returns false if the test is refused.
pub fn Mission.fire(edit self, pair: Pair) -> Bool {
  claim result == (old @stage == :working and old @can_buy(pair))
  claim if result {
    old @price_of(pair) == old @fuel - @fuel and @readings == old @readings + [@capsule.fire(pair)]
  }

  claim if not result { identical(self, old self) }
  claim identical(@capsule, old @capsule)
  claim @stage == old @stage and @hints == old @hints and @has_missed == old @has_missed

  if @refusal(pair) is not none { return false }
  price = @price_of(pair) else panic("a locked pair is refused")
  @readings.push(@capsule.fire(pair))
  @fuel -= price
  true
}

pub fn Mission.ask_about(edit self, pair: Pair) {
  claim if old @stage == :working { @hints.has(pair) } else { identical(self, old self) }
  claim identical(self, Mission { ..old self, hints: @hints })

  if @stage == :working and not @hints.has(pair) { @hints.push(pair) }
}

pub fn Mission.move_label(edit self, label: Label, to: NozzleId?) {
  claim if old @stage != :working { identical(self, old self) }
  claim if old @stage == :working {
    @diagram.place_of(label) == to and keeps_other_labels(old @diagram, @diagram, label, to)
  }

  claim identical(self, Mission { ..old self, diagram: @diagram })

  if @stage == :working { @diagram.move(label, to) }
}

// Whether every wiring that fits the log has the label where it really is.
spec fn Mission.settles(self, label: Label) -> Bool {
  every wiring: Wiring {
    if fits(wiring, @capsule.hull, @readings) {
      label.nozzle_in(wiring) == label.nozzle_in(@capsule.wiring)
    }
  }
}

// Whether ground control has yet to place its one label.
pub fn Mission.has_offer(self) -> Bool { @stage == :working and @placement is none }

// Has ground control stick a label on its right nozzle, if the readings settle which that is.
pub fn Mission.ask_to_place(edit self, label: Label) {
  claim if old @stage == :working and old @placement is none and old @settles(label) {
    @placement is some(placed)
      and placed.label == label
      and @diagram.place_of(label) == placed.nozzle
      and keeps_other_labels(old @diagram, @diagram, label, placed.nozzle)
  } else {
    identical(self, old self)
  }

  claim identical(self, Mission { ..old self, diagram: @diagram, placement: @placement })

  // Help never undoes what the player had right.
  claim every other: Label {
    right = other.nozzle_in(@capsule.wiring)
    if old @diagram.place_of(other) == right { @diagram.place_of(other) == right }
  }

  if not @has_offer() { return }
  nozzle = deduction.settled_nozzle(@capsule.hull, @readings, label) else return
  @diagram.move(label, nozzle)
  @placement = Placement { label, nozzle }
}

// The capsule as the player believes it to be, once the diagram is finished.
pub fn Mission.drawn(self) -> Capsule? {
  claim result?.wiring == @diagram.finished()
  claim if result is some(drawn) { drawn.hull == @capsule.hull }

  Capsule { hull: @capsule.hull, wiring: try @diagram.finished() }
}

fn Mission.burns(self) -> List<Burn>? { autopilot.plan(try @drawn()) }

// Whatever the real wiring, the dead nozzle and the readings are, the same diagram gets the same
// burns, and the same green outline.
pub proof fn burns_follow_the_diagram_alone(one: Mission, other: Mission) {
  require identical(one.hull(), other.hull()) and identical(one.diagram, other.diagram)
  claim identical(one.burns(), other.burns())
  claim identical(one.rehearsal(), other.rehearsal())
}

// What would really happen if the autopilot flew.
fn Mission.attempt(self) -> Flight? { flight.fly(try @burns(), @capsule) }

// What happened at the last launch. A flight has the real wiring in it, so there's none to look at
// while the player is working.
pub fn Mission.flight(self) -> Flight? {
  claim (result is none) == (@stage == :working or @burns() is none)
  claim if result is some(flown) {
    identical(some(flown.burns), @burns()) and identical(flown.capsule, @capsule)
  }

  if @stage == :working { none } else { @attempt() }
}

// What the autopilot believes is happening.
pub fn Mission.rehearsal(self) -> Flight? {
  claim identical(result?.burns, @burns())
  claim if result is some(believed) { identical(some(believed.capsule), @drawn()) }

  flight.fly(try @burns(), try @drawn())
}

pub fn Mission.launch(edit self) {
  // It's the real flight that decides, and not the one that the autopilot believes in.
  claim if old @stage == :working and old @attempt() is some(flown) {
    if flown.outcome == :docked {
      identical(self, Mission { ..old self, stage: :docked })
    } else {
      identical(self, Mission { ..old self, stage: :missed, has_missed: true })
    }
  } else {
    identical(self, old self)
  }

  if @stage != :working { return }
  flown = @attempt() else return
  if flown.outcome == :docked {
    @stage = :docked
  } else {
    @stage = :missed
    @has_missed = true
  }
}

// After a miss, the player may go back to the diagram with the fuel that's left, or give up.
pub fn Mission.revise(edit self) {
  claim @stage == if old @stage == :missed { :working } else { old @stage }
  claim identical(self, Mission { ..old self, stage: @stage })

  if @stage == :missed { @stage = :working }
}

pub fn Mission.give_up(edit self) {
  claim @stage == if old @stage == :missed { :given_up } else { old @stage }
  claim identical(self, Mission { ..old self, stage: @stage })

  if @stage == :missed { @stage = :given_up }
}

pub fn Mission.is_over(self) -> Bool { @stage is :docked | :given_up }

// Whether there's work that a new mission would throw away.
pub fn Mission.is_under_way(self) -> Bool {
  spec has_label = any label: Label { @diagram.place_of(label) is not none }
  claim if @answer() is none and (@fuel < @tank() or has_label or @placement is not none) { result }

  not @is_over() and (not @readings.is_empty() or @diagram != Diagram() or @placement is not none)
}

pub fn Mission.answer(self) -> Wiring? {
  claim if @stage is :working | :missed { result is none } else { result == @capsule.wiring }

  if @is_over() { @capsule.wiring } else { none }
}

// A star for docking, another if the first diagram flown was wholly right, and a third if that was
// also done without help, in six tests or, in a Lifeboat, at par.
pub fn Mission.stars(self) -> Int {
  spec is_right = @diagram.dead == @capsule.wiring.dead and every switch: Switch {
    @diagram.place_of(:letter(switch)) == @capsule.wiring.nozzle_of(switch)
  }

  spec is_thrifty = match @chart {
    some(chart) => @readings.sum(reading => price_on(@chart, reading.pair) else 0) <= chart.par()
    none => @readings.size <= 6
  }

  spec is_unaided = @hints.is_empty() and @placement is none

  claim 0 <= result <= 3 and (result >= 1) == (@stage == :docked)
  claim (result >= 2) == (result >= 1 and is_right and not @has_missed and @star_limit >= 2)
  claim (result == 3) == (result >= 2 and is_thrifty and is_unaided and @star_limit == 3)

  if @stage != :docked { return 0 }
  if @has_missed or @diagram.finished() != @capsule.wiring { return 1 }
  if @is_third_star_in_reach() { 3 } else { min(@star_limit, 2) }
}

// Whether docking by the right diagram would earn three stars. Help is free once it wouldn't.
pub fn Mission.is_third_star_in_reach(self) -> Bool {
  had_help = not @hints.is_empty() or @placement is not none
  @star_limit == 3 and is_within_allowance(@serial.model, @fuel) and not (@has_missed or had_help)
}

// The price that the page names is what help would really cost a player who went on to dock by the
// right diagram, whatever their diagram is now.
pub proof fn help_costs_what_is_said(now: Mission, unaided: Mission, aided: Mission) {
  require identical(unaided, Mission { ..now, diagram: unaided.diagram, stage: unaided.stage })
  require unaided.stage == :docked and unaided.diagram.finished() == now.capsule.wiring
  require identical(aided, Mission { ..unaided, hints: aided.hints, placement: aided.placement })
  require not aided.hints.is_empty() or aided.placement is not none
  claim now.is_third_star_in_reach() == (unaided.stars() == 3)
  claim unaided.stars() - aided.stars() == if now.is_third_star_in_reach() { 1 } else { 0 }
}

// Two missions on the workbench that differ only in their numbers and their real wirings, both of
// which fit the readings. The two lemmas below say that the player can't tell which they have.
spec fn look_alike(one: Mission, other: Mission) -> Bool {
  one.stage == :working
    and one.serial.model == other.serial.model
    and identical(one.capsule.hull, other.capsule.hull)
    and identical(other, Mission { ..one, serial: other.serial, capsule: other.capsule })
}

// This lists every question that the page can ask of a mission, so add any new one here.
pub proof fn no_question_gives_the_wiring_away(one: Mission, other: Mission, pair: Pair) {
  require look_alike(one, other)
  claim one.answer() is none and one.flight() is none and one.stars() == 0 and not one.is_over()
  claim one.hull() == other.hull() and one.drawn() == other.drawn()
  claim identical(one.rehearsal(), other.rehearsal())
  claim one.reading_for(pair) == other.reading_for(pair)
  claim one.refusal(pair) == other.refusal(pair)
  claim one.price_of(pair) == other.price_of(pair) and one.has_test_left() == other.has_test_left()
  claim one.tank() == other.tank() and one.spent() == other.spent()
  claim one.is_under_way() == other.is_under_way() and one.has_offer() == other.has_offer()
  claim one.is_third_star_in_reach() == other.is_third_star_in_reach()
}

// Short of a launch, only a test that reads differently can tell the two apart. Even that costs the
// same fuel in both.
pub proof fn only_a_reading_gives_the_wiring_away(one: Mission, other: Mission, step: Step) {
  require look_alike(one, other) and step != :launch
  claim one.after(step).fuel == other.after(step).fuel
  claim look_alike(one.after(step), other.after(step))
    or step is :fire(pair) and one.capsule.fire(pair) != other.capsule.fire(pair)
}

// All that a player can do to a mission, for proofs and tests to range over.
type Step =
  | fire(Pair)
  | ask_about(Pair)
  | ask_to_place(Label)
  | move_label(Label, NozzleId?)
  | launch
  | revise
  | give_up

fn Mission.after(self, step: Step) -> Mission {
  var next = self
  match step {
    :fire(pair) => _ = next.fire(pair)
    :ask_about(pair) => next.ask_about(pair)
    :ask_to_place(label) => next.ask_to_place(label)
    :move_label(label, to) => next.move_label(label, to)
    :launch => next.launch()
    :revise => next.revise()
    :give_up => next.give_up()
  }

  next
}
