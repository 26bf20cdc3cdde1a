// What's remembered from one mission to the next.
import json { Json }
import ./mission { Mission }
import ./shipyard { Model }

// `stars` has the most that each model has earned, by its name.
pub type Records { stars: Map<Text, Int> = Map() }
  claim every _, best in @stars { 0 <= best <= 3 }

pub Records is Json

pub fn Records.new() -> Records { Records {} }

pub fn Records.best_stars(self, model: Model) -> Int {
  claim 0 <= result <= 3

  @stars.get(model.name) else 0
}

pub fn Records.note(edit self, mission: Mission) {
  claim every model: Model {
    earned = if model == mission.serial.model { mission.stars() } else { 0 }
    @best_stars(model) == max(earned, old @best_stars(model))
  }

  flown = mission.serial.model
  @stars[flown.name] = max(mission.stars(), @best_stars(flown))
}
