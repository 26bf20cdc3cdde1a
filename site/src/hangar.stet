// Getting a new capsule, from the hangar or from a friend's link.
import browser
import router
import widgets/dialog
import widgets/toasts
import ./bench
import ./game
import ./labeling
import ./rules/shipyard { Model, Serial }

pub var is_open = false

pub fn open() { @is_open = true }
pub fn close() { @is_open = false }

pub fn choose(model: Model) {
  serials = game.freshest(model)
  board(serials[Random.below(serials.size)])
}

action board(serial: Serial) {
  skip if running

  // If another tab plays on meanwhile, the player is asked again about that work.
  while game.mission.serial != serial {
    left = copy game.mission
    if left.is_under_way() {
      detail = "You’ll lose your work on {left.serial.title()}."
      if not await dialog.confirm("Board {serial.title()}?", detail: detail, accept: "Board") {
        return
      }
    }

    game.start(serial, left)
  }

  bench.reset()
  labeling.cancel()
  close()
}

task follow_link {
  slug = router.query("capsule") else return

  // The address is cleared, so that a later reload doesn't offer this capsule again.
  router.replace("/")
  serial = Serial.from_slug(slug) else {
    toasts.show("That link doesn’t name a capsule.", kind: :warning)
    return
  }

  board(serial)
}

pub action share() {
  skip if running

  link = "{window.location.origin}/?capsule={game.mission.serial.slug()}"
  if await Clipboard.write(link) {
    toasts.show("Link copied. It gives a friend this same puzzle.", kind: :success)
  } else {
    toasts.show("Copy this link: {link}", duration: 0s)
  }
}
