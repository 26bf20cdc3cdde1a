// Plays the autopilot's burns on a capsule, which may not be the one that they were planned for.
import math { pi }
import ./autopilot { Burn, Maneuver }
import ./capsule { Capsule }
import ./motion { Body, Vector }
import ./station

pub const ticks_a_second = 60

const tick_seconds = 1.0 / F64(ticks_a_second)
const last_tick = 18 * ticks_a_second
const rebound_ticks = 150

// How much harder the capsule is to spin than to push.
const inertia = 12.0

const start = Body { position: Vector { x: -40.0, y: -11.0 } }

// When a burn is made, and how much speed or spin it should add.
pub data Timing { from: Int, to: Int, impulse: F64 }

// Each pair of burns starts 2.5 seconds apart, for a quarter turn and a slide of 11.
const turn_impulse = inertia * pi / 2.0 / 2.5

pub table timing(maneuver: Maneuver) -> Timing {
  :turn       => Timing { from: 60, to: 120, impulse: turn_impulse }
  :stop_turn  => Timing { from: 210, to: 270, impulse: turn_impulse }
  :slide      => Timing { from: 300, to: 360, impulse: 4.4 }
  :stop_slide => Timing { from: 450, to: 510, impulse: 4.4 }
  :approach   => Timing { from: 540, to: 630, impulse: 9.0 }
  :brake      => Timing { from: 780, to: 870, impulse: 7.5 }
}

pub type Outcome = docked | crashed(tick: Int, point: Vector) | adrift

// `path` has the capsule at every tick.
pub data Flight { burns: List<Burn>, capsule: Capsule, path: List<Body>, outcome: Outcome }

pub fn fly(burns: [Burn], capsule: Capsule) -> Flight {
  var body = start, path: List<Body> = [start]
  for tick in 0..last_tick {
    if burn_at(burns, tick) is some(burn) {
      fire(edit body, burn, capsule)
    } else {
      body.advance(tick_seconds)
    }

    path.push(body)
    point = station.contact(body) else continue
    if station.latches(body) { return Flight { burns, capsule, path, outcome: :docked } }
    return Flight {
      burns,
      capsule,
      path: path + rebound(body, point),
      outcome: :crashed(tick, point),
    }
  }

  Flight { burns, capsule, path, outcome: :adrift }
}

fn burn_at(burns: [Burn], tick: Int) -> Burn? {
  burns.first_where(burn => timing(burn.maneuver).from <= tick < timing(burn.maneuver).to)
}

// The acceleration that one unit of a burn's mix stands for.
pub fn throttle(burn: Burn) -> F64 {
  slot = timing(burn.maneuver)
  slot.impulse / (F64(slot.to - slot.from) * tick_seconds) / F64(burn.strength)
}

fn fire(edit body: Body, burn: Burn, capsule: Capsule) {
  effect = burn.mix.effect_on(capsule)
  push = Vector { x: F64(effect.sideways), y: F64(effect.forward) } * throttle(burn)
  body.advance(tick_seconds, push: push, twist: F64(effect.spin) * throttle(burn) / inertia)
}

// After a crash, the capsule tumbles slowly away from what it hit.
fn rebound(take body: Body, point: Vector) -> List<Body> {
  body.velocity = (body.position - point) * 0.5 - body.velocity * 0.2
  body.spin = body.spin * 0.5 + 0.4
  var path = List<Body>()
  for _ in 0..rebound_ticks {
    body.advance(tick_seconds)
    path.push(body)
  }

  path
}

pub fn Flight.end(self) -> Int { @path.size - 1 }

// The capsule stays where it is once the flight has ended.
pub fn Flight.body_at(self, tick: Int) -> Body { @path[min(tick, @end())] }

// A crash shuts the autopilot off.
pub fn Flight.cutoff(self) -> Int {
  if @outcome is :crashed(tick, _) { tick } else { @end() }
}

pub fn Flight.burning_at(self, tick: Int) -> Burn? {
  if tick < @cutoff() { burn_at(@burns, tick) } else { none }
}

pub fn Flight.has_begun(self, burn: Burn, tick: Int) -> Bool {
  timing(burn.maneuver).from <= min(tick, @cutoff())
}
