// The mission that's being played.
import ./rules/diagram { Label }
import ./rules/hull { NozzleId }
import ./rules/mission { Mission }
import ./rules/shipyard { Serial }
import ./rules/wiring { Pair }

pub var mission = Mission(Serial { model: :trainer, number: 11 })

pub fn fire(pair: Pair) { _ = @mission.fire(pair) }
pub fn move_label(label: Label, to: NozzleId?) { @mission.move_label(label, to) }
