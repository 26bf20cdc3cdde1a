// The keyboard's shortcuts.
import widgets/shortcuts { Command }
import ./bench
import ./game
import ./labeling
import ./rules/hull { NozzleId, nozzle_count }
import ./rules/wiring { Switch }

type Order = letter(Switch) | nozzle(NozzleId) | dead | fire | cancel

const commands: List<Command<Order>> = Switch.all.map(switch => Command {
  id: Order.letter(switch),
  label: "Switch {switch.letter}",
  keys: switch.name,
})
  + List.filled_by(nozzle_count, id => Command {
    id: Order.nozzle(id),
    label: "Nozzle {id + 1}",
    keys: "{id + 1}",
  })
  + [
    Command { id: Order.dead, label: "The dead tag", keys: "x" },
    Command { id: Order.fire, label: "Fire the test", keys: "t" },
    Command { id: Order.cancel, label: "Put a label down", keys: "escape" },
  ]

var listener = shortcuts.Listener()

pub fn press(event: KeyEvent) {
  if game.mission.stage != :working or event.repeat { return }
  order = @listener.press(event, commands) else return
  match order {
    :letter(switch) if labeling.chosen_nozzle is not none => labeling.press_label(:letter(switch))
    :letter(switch) => bench.flip(switch)
    :nozzle(id) => labeling.press_nozzle(id)
    :dead => labeling.press_label(:dead)
    :fire => bench.fire()
    :cancel => labeling.cancel()
  }
}
