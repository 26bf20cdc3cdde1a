// What a player does, for the tests of the page.
//
// A first visit gets Trainer 11, from which the tests' answers were worked out by hand:
//
//   switch     A    B    C    D    E    F     G    H
//   nozzle     5    6    4    7    3    8     1    2
//   sideways   0   −1    0   −1   +1   dead   0   +1
//   forward   −1    0   +1    0    0         −1    0
//   spin      +1   −3   +1   +3   −3         −1   +3
import test_tabs { BrowserTab, TestColor, css, open_tab }

// A low frame rate makes the animations quick to test.
pub fn sit_down() -> BrowserTab {
  tab = open_tab("/")
  tab.set_frame_rate(4)
  tab
}

// Lifeboat 1 has this chart, and a par of 15:
//
//   B  5
//   C  5  4
//   D  –  –  –
//   E  4  –  3  4
//   F  3  5  5  –  2
//   G  3  4  2  4  5  4
//   H  1  –  5  4  2  4  2
//      A  B  C  D  E  F  G
pub fn board_lifeboat() -> BrowserTab {
  tab = open_tab("/?capsule=lifeboat-1")
  tab.set_frame_rate(4)
  tab
}

// Fires one of Lifeboat 1's cheapest surveys.
pub fn fire_survey(tab: BrowserTab) {
  for (letters, price) in [("BC", 4), ("CG", 2), ("DG", 4), ("EF", 2), ("AH", 1), ("EH", 2)] {
    fire(tab, letters, price)
  }
}

// Flips switches, given as "AB".
pub fn flip(tab: BrowserTab, letters: Str) {
  for letter in letters.chars { tab.click("Switch {letter}") }
}

pub fn fire(tab: BrowserTab, letters: Str, price: Int = 2) {
  flip(tab, letters)
  tab.click("Fire {letters[..1]} + {letters[1..]} ({price.with_noun("unit", "units")})")
}

// A canvas's color, at fractions of its width and height.
pub fn color_at(tab: BrowserTab, canvas: Str, across: F64, down: F64) -> TestColor {
  box = tab.bounding_box(css(canvas))
  tab.color_at(css(canvas), across * box.width, down * box.height)
}

// The capsule's hull is pale, and the sky is dark.
pub fn is_hull_at(tab: BrowserTab, canvas: Str, across: F64, down: F64) -> Bool {
  color_at(tab, canvas, across, down).r > 130
}

pub fn stick(tab: BrowserTab, label: Str, nozzle: Int) {
  tab.click("Label {label}")
  tab.click("Nozzle {nozzle}")
}

pub const offer = "Ask ground control to place it"

pub fn ask_to_place(tab: BrowserTab, label: Str) {
  tab.click("Label {label}")
  tab.click(offer)
}

// Trainer 11 with A placed and nothing fired, saved when ground control would place any label.
pub const old_placed: Str = embed "old_saves/placed.json"

pub fn labels_on(tab: BrowserTab, nozzle: Int) -> List<Text> {
  tab.texts(css("#callout-{nozzle} .tape"))
}

pub fn loose_labels(tab: BrowserTab) -> Text { tab.texts(css(".loose .tape")).join(" ") }

// Trainer 11's letters, in the order of its nozzles.
pub const answer = "GHECABDF"

// The same for Lifeboat 1, whose first nozzle is dead.
pub const lifeboat_answer = "ADHGBECF"

pub fn label_all(tab: BrowserTab, letters: Str, dead: Int) {
  for at, letter in letters.bytes { stick(tab, "{Char(letter)}", at + 1) }
  stick(tab, "DEAD", dead)
}

pub fn dock(tab: BrowserTab) {
  tab.click("Dock by this diagram")
  tab.click("Skip to the end")
}
