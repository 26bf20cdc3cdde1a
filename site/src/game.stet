// The mission that's being played.
import ./rules/deduction
import ./rules/diagram { Label }
import ./rules/flight { Flight }
import ./rules/hull { NozzleId }
import ./rules/mission { Mission }
import ./rules/shipyard { Serial }
import ./rules/wiring { Pair }

pub var mission = Mission(Serial { model: :trainer, number: 11 })

// How many wirings fit the readings so far.
pub live suspects = deduction.count_wirings(@mission.hull(), @mission.readings)

// After a launch, this has what happens and what the autopilot believes is happening.
pub live flights = both_flights()

fn both_flights() -> (Flight, Flight)? {
  if @mission.stage == :working { return none }
  (try @mission.flight(), try @mission.rehearsal())
}

pub fn ask_about(pair: Pair) { @mission.ask_about(pair) }
pub fn fire(pair: Pair) { _ = @mission.fire(pair) }
pub fn move_label(label: Label, to: NozzleId?) { @mission.move_label(label, to) }
pub fn launch() { @mission.launch() }
pub fn revise() { @mission.revise() }
pub fn give_up() { @mission.give_up() }
