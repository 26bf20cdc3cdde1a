// The mission that's being played.
import ./rules/deduction
import ./rules/diagram { Label }
import ./rules/hull { NozzleId }
import ./rules/mission { Mission }
import ./rules/shipyard { Serial }
import ./rules/wiring { Pair }

pub var mission = Mission(Serial { model: :trainer, number: 11 })

// How many wirings fit the readings so far.
pub live suspects = deduction.count_wirings(@mission.hull(), @mission.readings)

pub fn ask_about(pair: Pair) { @mission.ask_about(pair) }
pub fn fire(pair: Pair) { _ = @mission.fire(pair) }
pub fn move_label(label: Label, to: NozzleId?) { @mission.move_label(label, to) }
