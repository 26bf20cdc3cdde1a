// One game, from a full tank to the docking. Only this module sees the real wiring before a flight.
// This file has what's always true of a mission, and each part in mission/ has one job.
import json { Json }
import ./autopilot { Burn }
import ./budget { full_tank, is_within_allowance, price_on }
import ./capsule { Capsule, Reading }
import ./chart { Chart }
import ./deduction { fits }
import ./diagram { Diagram, Label, keeps_other_labels }
import ./flight { Flight, Outcome }
import ./hull { Hull, NozzleId }
import ./shipyard { Serial }
import ./wiring { Pair, Switch, Wiring, all_pairs }

part mission/firing, mission/help, mission/docking, mission/stars, mission/loading, mission/secrecy

pub type StarLimit = Int where 1 <= it <= 3
pub type Stage = working | missed | docked | given_up

// A label that ground control has placed, and the nozzle that it went on.
pub data Placement { label: Label, nozzle: NozzleId }

pub type Mission {
  pub readonly serial: Serial,
  capsule: Capsule,
  pub readonly fuel: Int,
  pub readonly readings: List<Reading> = [],
  pub readonly diagram: Diagram = Diagram(),
  // The tests that ground control has been asked to explain.
  pub readonly explained: List<Pair> = [],
  // This stays as it is, wherever the player moves that label afterwards. An older save may have
  // one that its readings don't settle.
  pub readonly placement: Placement? = none,
  pub readonly has_missed: Bool = false,
  pub readonly stage: Stage = :working,
  // This is lower if the player has tested or flown the same capsule before.
  pub readonly star_limit: StarLimit = 3,
  pub readonly chart: Chart? = none,
}
  claim (@chart is not none) == @serial.model.has_chart()
  // No locked pair is ever tested.
  claim every reading in @readings { price_on(@chart, reading.pair) is not none }
  // Every test has been paid for at its price, and the tank is never overdrawn.
  claim @fuel >= 0
    and @fuel
      == full_tank(@serial.model, @chart)
        - @readings.sum(reading => price_on(@chart, reading.pair) else 0)
  // The instruments never lie.
  claim every reading in @readings { reading == @capsule.fire(reading.pair) }
  // Nor does ground control.
  claim if @placement is some(placed) {
    match placed.label {
      :letter(switch) => placed.nozzle == @capsule.wiring.nozzles[Int(switch)]
      :dead => placed.nozzle == @capsule.wiring.dead
    }
  }
  // No fuel is spent on a pair that has been fired already.
  // allow(slow-guard): there are only 28 pairs.
  claim every later in 0..@readings.size {
    every earlier in 0..later { @readings[earlier].pair != @readings[later].pair }
  }
  // Only a finished diagram is ever flown, and a miss is always on the record.
  claim @stage == :working or @diagram.is_finished()
  claim if @stage is :missed | :given_up { @has_missed }
  // No step changes the puzzle: its nozzles, its real wiring, its serial number or its chart.
  claim every method { identical(@capsule, old @capsule) and @serial == old @serial }
  claim every method { identical(@chart, old @chart) }
  // Only a test touches the fuel or the log, and a label moves only when the player says so.
  claim every method except [fire] { @fuel == old @fuel and @readings == old @readings }
  claim every method except [move_label, ask_to_place] { identical(@diagram, old @diagram) }
  // Ground control places a label only when it's asked to, and never a second.
  claim every method except [ask_to_place] { @placement == old @placement }
  claim every method {
    if old @placement is not none { @placement == old @placement }
  }
  // A miss or an explanation is never forgotten, so a star that it cost can't be won back.
  claim every method {
    if old @has_missed { @has_missed }
  }
  claim every method {
    every pair in old @explained { @explained.has(pair) }
  }
  claim every method { @star_limit == old @star_limit }
  claim every method {
    if @is_third_star_in_reach() { old @is_third_star_in_reach() }
  }
  // Once the player may have seen the wiring, nothing changes at all.
  claim every method {
    if old @answer() is not none { identical(self, old self) }
  }
  // Honest play never leads to a mission that `from_saved` would turn away.
  claim every method {
    if old @is_genuine() { @is_genuine() }
  }

pub Mission is Json { explained as "hints" }

pub fn Mission.new(serial: Serial, star_limit: StarLimit = 3) -> Mission {
  claim result.serial == serial and result.star_limit == star_limit and result.is_genuine()
  claim result.stage == :working and not result.has_missed and result.diagram == Diagram()
  claim result.readings.is_empty() and result.explained.is_empty() and result.placement is none

  chart = shipyard.chart_for(serial)
  fuel = full_tank(serial.model, chart)
  Mission { serial, capsule: shipyard.build(serial), chart, fuel, star_limit }
}

pub fn Mission.hull(self) -> Hull { @capsule.hull }

pub fn Mission.move_label(edit self, label: Label, to: NozzleId?) {
  claim if old @stage != :working { identical(self, old self) }
  claim if old @stage == :working {
    @diagram.place_of(label) == to and keeps_other_labels(old @diagram, @diagram, label, to)
  }

  claim identical(self, Mission { ..old self, diagram: @diagram })

  if @stage == :working { @diagram.move(label, to) }
}

pub fn Mission.is_over(self) -> Bool { @stage is :docked | :given_up }

// Whether the player has had a reading or a placement. Ground control now places a label only
// once the readings settle it, so only an old save has a placement and no reading.
pub fn Mission.has_clues(self) -> Bool { not @readings.is_empty() or @placement is not none }

// Whether there's work that a new mission would throw away.
pub fn Mission.is_under_way(self) -> Bool {
  spec has_label = any label: Label { @diagram.place_of(label) is not none }
  claim if @answer() is none and (@fuel < @tank() or has_label or @placement is not none) { result }

  not @is_over() and (@has_clues() or @diagram != Diagram())
}

pub fn Mission.answer(self) -> Wiring? {
  claim if @stage is :working | :missed { result is none } else { result == @capsule.wiring }

  if @is_over() { @capsule.wiring } else { none }
}
