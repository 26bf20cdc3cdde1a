// The proofs that a mission tells no more of its wiring than the readings do.
part of mission

// Two missions on the workbench that differ only in their numbers and their real wirings, both of
// which fit the readings. The lemmas below say that the player can't tell which they have.
spec fn look_alike(one: Mission, other: Mission) -> Bool {
  one.stage == :working
    and one.serial.model == other.serial.model
    and identical(one.capsule.hull, other.capsule.hull)
    and identical(other, Mission { ..one, serial: other.serial, capsule: other.capsule })
}

// This lists every question that the page can ask of a mission, so add any new one here.
pub proof fn no_question_gives_the_wiring_away(one: Mission, other: Mission, pair: Pair) {
  require look_alike(one, other)
  claim one.answer() is none and one.flight() is none and one.stars() == 0 and not one.is_over()
  claim one.hull() == other.hull() and one.believed_capsule() == other.believed_capsule()
  claim identical(one.rehearsal(), other.rehearsal())
  claim one.reading_for(pair) == other.reading_for(pair)
  claim one.refusal(pair) == other.refusal(pair)
  claim one.price_of(pair) == other.price_of(pair) and one.has_test_left() == other.has_test_left()
  claim one.tank() == other.tank() and one.spent() == other.spent()
  claim one.is_under_way() == other.is_under_way() and one.can_place() == other.can_place()
  claim one.has_clues() == other.has_clues()
  claim one.is_third_star_in_reach() == other.is_third_star_in_reach()
}

// Short of a launch, only a test that reads differently can tell the two apart. Even that costs the
// same fuel in both.
pub proof fn only_a_reading_gives_the_wiring_away(one: Mission, other: Mission, step: Step) {
  require look_alike(one, other) and step != :launch
  claim one.after(step).fuel == other.after(step).fuel
  claim look_alike(one.after(step), other.after(step))
    or step is :fire(pair) and one.capsule.fire(pair) != other.capsule.fire(pair)
}

// Nor does ground control's reply, when it's asked to place a label.
pub proof fn no_reply_gives_the_wiring_away(one: Mission, other: Mission, label: Label) {
  require look_alike(one, other)
  claim one.reply_about(label) == other.reply_about(label)
}

fn Mission.reply_about(self, label: Label) -> Reply {
  var asked = self
  asked.ask_to_place(label)
}

// All that a player can do to a mission, for proofs and tests to range over.
type Step =
  | fire(Pair)
  | ask_to_explain(Pair)
  | ask_to_place(Label)
  | move_label(Label, NozzleId?)
  | launch
  | revise
  | give_up

fn Mission.after(self, step: Step) -> Mission {
  var next = self
  match step {
    :fire(pair) => _ = next.fire(pair)
    :ask_to_explain(pair) => next.ask_to_explain(pair)
    :ask_to_place(label) => _ = next.ask_to_place(label)
    :move_label(label, to) => next.move_label(label, to)
    :launch => next.launch()
    :revise => next.revise()
    :give_up => next.give_up()
  }

  next
}
