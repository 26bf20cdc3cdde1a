// The test bench: which switches are up, and which test is on the instruments.
import ./game
import ./rules/capsule { Reading }
import ./rules/wiring { Pair, Switch }
import ./sound

const test_seconds = 2.4

pub var armed = List<Switch>()
pub live armed_pair: Pair? = if @armed is [one, other] { Pair.between(one, other) } else { none }

// The instruments show the latest test, unless an earlier one has been replayed.
var replayed: Pair? = none

pub live shown: Reading? = game.mission.readings.first_where(reading => @replayed == reading.pair)
  else game.mission.readings.last()

// How far the shown test has played.
pub var seconds = test_seconds

pub fn reset() {
  @armed.clear()
  @replayed = none
}

// A third switch knocks down the one that has been up longest.
pub fn flip(switch: Switch) {
  sound.click()
  if @armed.has(switch) {
    @armed.retain(other => other != switch)
  } else {
    @armed.push(switch)
    if @armed.size > 2 { _ = @armed.remove(0) }
  }
}

// Puts just this pair's switches up, or puts them down if they're the two that are up.
pub fn flip_pair(pair: Pair) {
  sound.click()
  @armed = if @armed_pair == pair { [] } else { [pair.first, pair.second] }
}

pub fn fire() {
  pair = @armed_pair else return
  game.fire(pair)
  if game.mission.reading_for(pair) is none { return }
  @armed.clear()
  play(pair)
}

pub action play(pair: Pair) {
  restart if running

  sound.hiss(0.7)
  @replayed = pair
  @seconds = 0.0
  began = await Window.next_frame()
  while @seconds < test_seconds {
    now = await Window.next_frame()
    @seconds = min((now - began) / 1000.0, test_seconds)
  }
}
