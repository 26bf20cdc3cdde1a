// The log of tests, each checked against the diagram.
import fields
import icons { Icon }
import extra/data_table
import ../bench
import ../game
import ../rules/capsule { Reading }
import ../rules/effect { Instrument }
import ./figures { Figure }
import ./ground_control { GroundControl }

// The table's rows are only names, and each cell looks up its reading.
pub data Entry { pair: Text }
pub Entry is fields.Fields

const headings = [("sideways", "Side"), ("forward", "Fore"), ("spin", "Spin"), ("check", "Diagram")]

pub view LogPanel() {
  <section class="panel log" aria-label="Log">
    <h2>"Read the log"</h2>
    <GroundControl/>
    <LogTable/>
    <p class="suspects">
      <strong>{game.suspects.with_commas()}</strong>
      if game.suspects == 1 { " wiring fits the readings" } else { " wirings are still possible" }
    </p>
  </section>
}

view LogTable() {
  live entries = game.mission.readings.map(reading => Entry { pair: reading.pair.name() })
  live columns = [data_table.column("pair", "Test", sortable: false)] + headings.map(
    ((field, label)) => data_table.column(field, label, sortable: false, has_data: false)
  )
  live table = data_table.table(@entries, entry => entry.pair, @columns)

  <data_table.Table
    table={@table}
    label="Readings"
    empty="No tests yet."
    cards={false}
    class="readings"
  >
    view cell(entry, field) {
      if game.mission.readings.first_where(reading => reading.pair.name() == entry.pair)
          is some(reading) {
        <Cell reading={reading} field={field}/>
      }
    }
  </data_table.Table>
}

view Cell(reading: Reading, field: Str) {
  if Instrument.from_name(field) is some(instrument) {
    <Figure instrument={instrument} amount={reading.effect.on(instrument)}/>
  } else if field == "check" {
    <Check reading={reading}/>
  } else {
    <button
      class="plain pair"
      aria-label="Show {reading.pair.name()}"
      aria-pressed={bench.shown == reading}
      on.click={bench.play(reading.pair)}
    >
      {reading.pair.name()}
    </button>
  }
}

view Check(reading: Reading) {
  match game.mission.diagram.judge(game.mission.hull(), reading) {
    :unplaced => <span class="check">"–"</span>
    :fits => <span class="check fits"><Icon name={icons.check}/>"fits"</span>
    :fits_if_dead(nozzle) => <span class="check fits-if">"fits if {nozzle + 1} is dead"</span>
    :clashes => <span class="check clashes"><Icon name={icons.x}/>"clash"</span>
  }
}
