// Reading a mission back from its saved text.
part of mission

// Saved text may have been changed by hand. Decoding it tests the claims on the mission's types,
// and this adds the rest.
pub fn Mission.from_saved(text: Str) -> Mission? {
  claim if result is some(mission) {
    mission.capsule == shipyard.build(mission.serial)
      and mission.chart == shipyard.chart_for(mission.serial)
      and (mission.stage == :working) == (mission.flight() is none)
      and (mission.stage == :docked) == (mission.flight()?.outcome == Outcome.docked)
  }

  claim if json.try_decode<Mission>(text) is some(mission) and mission.is_genuine() {
    result == mission
  }

  mission = try json.try_decode<Mission>(text)
  if mission.is_genuine() { mission } else { none }
}

// Whether the capsule and the chart are those that the serial number gives, and the stage is how
// its flight ended. These aren't claims on the type, since the proofs about secrecy have to compare
// any two wirings.
fn Mission.is_genuine(self) -> Bool {
  if @capsule != shipyard.build(@serial) or @chart != shipyard.chart_for(@serial) { return false }
  if @stage == :working { return true }
  flown = @attempt() else return false
  (flown.outcome == :docked) == (@stage == :docked)
}
