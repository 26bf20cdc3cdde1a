// The mission that's being played. It's kept in the browser, so a reload gives no fuel back.
import storage
import widgets/toasts
import ./rules/deduction
import ./rules/diagram { Label }
import ./rules/flight { Flight }
import ./rules/hull { NozzleId }
import ./rules/mission { Mission, Reply }
import ./rules/records { Records }
import ./rules/shipyard { Model, Serial }
import ./rules/wiring { Pair }

// In this capsule, the pairs that a newcomer is likely to try first each have just one explanation.
const first_serial = Serial { model: :trainer, number: 11 }

live records = storage.slot("records", Records())

live saved =
  storage.slot("mission", @records.value.begin(first_serial), from_text: Mission.from_saved)

task report_unreadable_mission {
  run while @saved.is_unreadable

  toasts.show("Your saved mission couldn’t be read.", kind: :warning)
}

task report_unreadable_records {
  run while @records.is_unreadable

  toasts.show("Your saved stars couldn’t be read.", kind: :warning)
}

pub live mission = @saved.value

// How many wirings fit the readings so far.
pub live suspects = deduction.count_wirings(@mission.hull(), @mission.readings)

// After a launch, this has what happens and what the autopilot believes is happening.
pub live flights = both_flights()

fn both_flights() -> (Flight, Flight)? { (try @mission.flight(), try @mission.rehearsal()) }

pub fn best_stars(model: Model) -> Int { @records.value.best_stars(model) }
pub fn freshest(model: Model) -> List<Serial> { @records.value.freshest(model, @mission.serial) }

// If no mission is saved, a change begins one. So it needs the newest records, even in a tab that
// slept through another's saving them.
fn change_mission<R: Owned>(change: pure fn(edit Mission) -> R) -> R {
  @records.read_again()
  @saved.change(change)
}

// This replaces nothing if another tab has saved something other than the mission that's left.
pub fn start(serial: Serial, left: Mission) {
  @records.change(it => it.note(left))
  fresh = @records.value.begin(serial)
  change_mission(it => if it == left { it = fresh })
}

// This fires nothing if another tab has saved a mission with prices other than those that are
// shown.
pub fn fire(pair: Pair) {
  shown = copy @mission.chart
  _ = change_mission(it => it.chart == shown and it.fire(pair))
}

// This places nothing if another tab has boarded a capsule other than the one that's shown.
pub fn ask_to_place(label: Label) -> Reply {
  shown = copy @mission.serial
  change_mission(it => if it.serial == shown { it.ask_to_place(label) } else { Reply.unavailable })
}

pub fn ask_to_explain(pair: Pair) { change_mission(it => it.ask_to_explain(pair)) }
pub fn move_label(label: Label, to: NozzleId?) { change_mission(it => it.move_label(label, to)) }
pub fn revise() { change_mission(it => it.revise()) }
pub fn give_up() { change_mission(it => it.give_up()) }

pub fn launch() {
  change_mission(it => it.launch())
  flown = copy @mission
  if flown.stage == :working and flown.diagram.is_finished() {
    panic("the autopilot has a plan for every finished diagram")
  }

  @records.change(it => it.note(flown))
}
