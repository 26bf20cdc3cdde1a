// What's remembered from one mission to the next.
import json { Json }
import ./mission { Mission, StarLimit }
import ./shipyard { Model, Serial, highest_number }

pub type Records {
  // The most that each model has earned, by its name.
  stars: Map<Text, Int> = Map(),
  // The capsules in which the player has had a clue, and those that they've launched.
  with_clues: Set<Serial> = Set(),
  flown: Set<Serial> = Set(),
}
  claim every _, best in @stars { 0 <= best <= 3 }
  // A star that's been lost on a capsule stays lost.
  claim every method {
    every serial: Serial { @star_limit(serial) <= old @star_limit(serial) }
  }

pub Records is Json { with_clues as "tested" }

pub fn Records.new() -> Records { Records {} }

pub fn Records.best_stars(self, model: Model) -> Int {
  claim 0 <= result <= 3

  @stars.get(model.name) else 0
}

// The most stars that a new mission in this capsule can earn. Only one flight is the first, and a
// clue from an earlier mission can be remembered for free.
pub fn Records.star_limit(self, serial: Serial) -> StarLimit {
  if @flown.has(serial) { 1 } else if @with_clues.has(serial) { 2 } else { 3 }
}

// Every mission begins here, as package.stet insists.
pub fn Records.begin(self, serial: Serial) -> Mission {
  claim result.serial == serial and result.star_limit == @star_limit(serial)

  Mission(serial, star_limit: @star_limit(serial))
}

// The hangar draws from these: the capsules with the most stars left, but not the current one.
pub fn Records.freshest(self, model: Model, current: Serial) -> List<Serial> {
  others = List
    .filled_by(highest_number, at => Serial { model, number: at + 1 })
    .filter(serial => serial != current)
  most = others.map(serial => @star_limit(serial)).max()
  others.filter(serial => most == @star_limit(serial))
}

pub fn Records.note(edit self, mission: Mission) {
  claim every model: Model {
    earned = if model == mission.serial.model { mission.stars() } else { 0 }
    @best_stars(model) == max(earned, old @best_stars(model))
  }

  spec was = old @star_limit(mission.serial)
  claim @star_limit(mission.serial)
    == if mission.has_missed or mission.answer() is not none {
      1
    } else if mission.fuel < mission.tank() or mission.placement is not none {
      min(2, was)
    } else {
      was
    }

  claim every other: Serial {
    other == mission.serial or @star_limit(other) == old @star_limit(other)
  }

  serial = mission.serial
  @stars[serial.model.name] = max(mission.stars(), @best_stars(serial.model))
  if mission.has_clues() { _ = @with_clues.add(serial) }
  if mission.has_missed or mission.stage != :working { _ = @flown.add(serial) }
}
