// The player's diagram: where they've stuck each label so far.
import json { Json }
import ./capsule { Capsule, Reading }
import ./effect { Effect }
import ./hull { Hull, NozzleId, all_nozzles, nozzle_count }
import ./wiring { Pair, Switch, Wiring }

// There's a label for each switch, and a tag for the dead nozzle, which goes beside its letter.
pub type Label = letter(Switch) | dead

pub fn Label.name(self) -> Str {
  if self is :letter(switch) { switch.letter } else { "DEAD" }
}

pub const labels: List<Label> = Switch.all.map(switch => Label.letter(switch)) + [Label.dead]

// Where the label belongs, on a capsule that's wired this way.
pub fn Label.nozzle_in(self, wiring: Wiring) -> NozzleId {
  if self is :letter(switch) { wiring.nozzle_of(switch) } else { wiring.dead }
}

// `places` has each switch's nozzle, in the order of the switches.
pub type Diagram { places: List<NozzleId?>, pub readonly dead: NozzleId? }
  claim @places.size == nozzle_count
  // No nozzle ever has two letters.
  claim every later in 0..nozzle_count {
    every earlier in 0..later { @places[later] is none or @places[earlier] != @places[later] }
  }

pub Diagram is Json

pub fn Diagram.new() -> Diagram {
  claim every label: Label { result.place_of(label) is none }

  Diagram { places: List<NozzleId?>.filled(nozzle_count, none), dead: none }
}

pub fn Diagram.place_of(self, label: Label) -> NozzleId? {
  match label {
    :letter(switch) => @places[Int(switch)]
    :dead => @dead
  }
}

pub fn Diagram.switch_at(self, nozzle: NozzleId) -> Switch? {
  Switch.all.first_where(switch => @places[Int(switch)] == nozzle)
}

// The labels that are in the tray.
pub fn Diagram.loose_labels(self) -> List<Label> {
  claim result.is_empty() == @is_finished()

  labels.filter(label => @place_of(label) is none)
}

// The nozzles where a label could go without moving another.
pub fn Diagram.room_for(self, label: Label) -> List<NozzleId> {
  all_nozzles.filter(nozzle => label == :dead or @switch_at(nozzle) is none)
}

// When a label moves, every other one stays where it was. Only a letter that's in the way doesn't,
// and it goes to where the moved one came from.
pub spec fn keeps_other_labels(
  before: Diagram,
  after: Diagram,
  moved: Label,
  to: NozzleId?,
) -> Bool {
  every other: Label {
    was = before.place_of(other)
    is_in_the_way = moved != :dead and other != :dead and to is not none and was == to
    other == moved
      or after.place_of(other) == if is_in_the_way { before.place_of(moved) } else { was }
  }
}

// Puts a label on a nozzle, or takes it off. A letter that's in the way trades places with it.
pub fn Diagram.move(edit self, label: Label, to: NozzleId?) {
  claim @place_of(label) == to

  claim keeps_other_labels(old self, self, label, to)

  match label {
    :dead => @dead = to
    :letter(switch) => {
      if to is not none and @places.find(to) is some(occupant) {
        @places.swap(Int(switch), occupant)
      } else {
        @places[Int(switch)] = to
      }
    }
  }
}

// What a pair would read if the diagram were right. It's none until both letters are placed.
pub fn Diagram.predict(self, hull: Hull, pair: Pair) -> Effect? {
  claim (result is none)
    == (@place_of(:letter(pair.first)) is none or @place_of(:letter(pair.second)) is none)

  first = try @place_of(:letter(pair.first))
  second = try @place_of(:letter(pair.second))
  hull.effect_of(first, @dead).plus(hull.effect_of(second, @dead))
}

// What the log says of a test, beside the diagram.
pub type Verdict = unplaced | fits | fits_if_dead(NozzleId) | clashes

pub fn Diagram.judge(self, hull: Hull, reading: Reading) -> Verdict {
  claim (result == :unplaced) == (@predict(hull, reading.pair) is none)
  claim (result == :fits) == (@predict(hull, reading.pair) == reading.effect)
  claim every nozzle: NozzleId {
    (result == :fits_if_dead(nozzle))
      == (@dead is none
        and (@place_of(:letter(reading.pair.first)) == nozzle
          or @place_of(:letter(reading.pair.second)) == nozzle)
        and Diagram { ..self, dead: nozzle }.predict(hull, reading.pair) == reading.effect)
  }

  predicted = @predict(hull, reading.pair) else return :unplaced
  if predicted == reading.effect { return :fits }
  if @dead is not none { return :clashes }
  var tagged = copy self
  for switch in [reading.pair.first, reading.pair.second] {
    nozzle = @place_of(:letter(switch)) else panic("a prediction needs both letters")
    tagged.dead = nozzle
    if tagged.predict(hull, reading.pair) == reading.effect { return :fits_if_dead(nozzle) }
  }

  :clashes
}

// The log never says "clash" of two right letters, unless the dead tag is on a wrong nozzle.
pub proof fn right_labels_fit(diagram: Diagram, real: Capsule, pair: Pair) {
  require diagram.place_of(:letter(pair.first)) == real.wiring.nozzle_of(pair.first)
  require diagram.place_of(:letter(pair.second)) == real.wiring.nozzle_of(pair.second)

  spec verdict = diagram.judge(real.hull, real.fire(pair))
  claim if diagram.dead == real.wiring.dead { verdict == :fits }
  claim if diagram.dead is none { verdict != :clashes }
}

// This is the one way to ask whether every label is on.
pub fn Diagram.is_finished(self) -> Bool {
  claim result == every label: Label { @place_of(label) is not none }

  prove @dead == @place_of(:dead)
  prove every at, place in @places { place == @place_of(:letter(Switch.all[at])) }
  @dead is not none and @places.all(place => place is not none)
}

// The wiring that the diagram describes, once it's finished.
pub fn Diagram.to_wiring(self) -> Wiring? {
  claim (result is not none) == @is_finished()
  claim if result is some(wiring) {
    @dead == wiring.dead
      and every switch: Switch { @place_of(:letter(switch)) == wiring.nozzle_of(switch) }
  }

  var nozzles = List<NozzleId>()
  for place in @places { nozzles.push(try place) }
  Wiring.from_nozzles(nozzles, try @dead)
}
