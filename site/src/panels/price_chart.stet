// A Lifeboat's chart, laid out as a triangle, like the distances in a road atlas.
import icons { Icon }
import extra/data_table/cells { Cell }
import ../bench
import ../game
import ../rules/mission { Refusal }
import ../rules/wiring { Pair, Switch, all_pairs }

table Mark | words: Str {
  open     | "open"
  locked   | "locked"
  fired    | "fired"
  dear     | "too dear"
}

fn mark_for(refusal: Refusal?) -> Mark {
  match refusal {
    some(:locked) => :locked
    some(:already_tested) => :fired
    some(:out_of_fuel) => :dear
    some(:launched) | none => :open
  }
}

// The children go in the corner that the triangle leaves empty.
pub view PriceChart(children: view()) {
  // Tab stops at just this pair, and the arrow keys go on to the others.
  var current = all_pairs[0]

  fn steer(event: KeyEvent) {
    next = pair_after(@current, event.key) else return
    event.prevent_default()
    Window.focus("pair-{next.index()}")
  }

  <div class="chart">
    <div class="corner">children()</div>
    <div class="pairs" role="toolbar" aria-label="Chart of prices" on.keydown={steer(event)}>
      for pair in all_pairs key pair.index() {
        <PairButton
          pair={pair}
          tabindex={if pair == @current { 0 } else { -1 }}
          on.focus={@current = pair}
        />
      }
    </div>
    <p class="legend">
      <span>"Prices in units"</span>
      for mark in [Mark.locked, :fired, :dear] { <span><Sign mark={mark}/>" {mark.words}"</span> }
    </p>
  </div>
}

// A pair's line goes by its second switch, and its column by its first.
fn pair_after(pair: Pair, key: Str) -> Pair? {
  move = try cells.move_for(key, false, false)
  from = Cell { line: Int(pair.second) - 1, column: Int(pair.first) }
  to = from.after(move, Cell { line: 6, column: 6 }, 6)
  Pair { first: Switch.all[min(to.column, to.line)], second: Switch.all[to.line + 1] }
}

view PairButton(pair: Pair, ...button) {
  live mark = mark_for(game.mission.refusal(pair))
  live price = game.mission.price_of(pair)
  live cost = if @price is some(units) { "{units.with_noun("unit", "units")}, " } else { "" }

  <button
    id="pair-{pair.index()}"
    class="plain {@mark.name}"
    style.grid-row="{Int(pair.second)}"
    aria-label="{pair.name()}: {@cost}{@mark.words}"
    aria-pressed={bench.armed_pair == pair}
    on.click={bench.flip_pair(pair)}
    ...
  >
    <small>"{pair.letters()} "</small>
    <b>
      if @price is some(units) { "{units}" }
      <Sign mark={@mark}/>
    </b>
  </button>
}

view Sign(mark: Mark) {
  match mark {
    :open => {}
    :locked => <Icon name={icons.lock}/>
    :fired => <Icon name={icons.check}/>
    :dear => <Icon name={icons.ban}/>
  }
}
