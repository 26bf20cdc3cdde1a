// The mission that's being played.
import ./rules/mission { Mission }
import ./rules/shipyard { Serial }

pub var mission = Mission(Serial { model: :trainer, number: 1 })
