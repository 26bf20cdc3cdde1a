// What a player does and sees, for the tests of the page.
//
// A first visit gets Trainer 11, from which the tests' answers were worked out by hand:
//
//   switch     A    B    C    D    E    F     G    H
//   nozzle     5    6    4    7    3    8     1    2
//   sideways   0   −1    0   −1   +1   dead   0   +1
//   forward   −1    0   +1    0    0         −1    0
//   spin      +1   −3   +1   +3   −3         −1   +3
import test_tabs { BrowserTab, TestColor, css, open_blank_tab, open_tab }

// Trainer 11's letters, in the order of its nozzles.
pub const answer = "GHECABDF"

// The same for Lifeboat 1, whose first nozzle is dead.
pub const lifeboat_answer = "ADHGBECF"

// Opening the page

// A low frame rate makes the animations quick to test.
pub fn sit_down(address: Str = "/") -> BrowserTab {
  tab = open_tab(address)
  tab.set_frame_rate(4)
  tab
}

pub fn trainer_after(pairs: Str) -> BrowserTab {
  tab = sit_down()
  fire_all(tab, pairs)
  tab
}

// Lifeboat 1 has this chart, and a par of 15:
//
//   B  5
//   C  5  4
//   D  –  –  –
//   E  4  –  3  4
//   F  3  5  5  –  2
//   G  3  4  2  4  5  4
//   H  1  –  5  4  2  4  2
//      A  B  C  D  E  F  G
pub fn board_lifeboat() -> BrowserTab { sit_down("/?capsule=lifeboat-1") }

pub fn open_on_phone(address: Str, width: Int, height: Int) -> BrowserTab {
  tab = open_blank_tab()
  tab.add_touch_screen()
  tab.resize(width, height)
  tab.visit(address)
  tab
}

// Loads the page with this text as its saved mission.
pub fn reopen(saved: Str) -> BrowserTab {
  tab = sit_down()
  tab.store(:local, "mission", saved)
  tab.reload()
  tab
}

// Playing

// Flips switches, given as "AB".
pub fn flip(tab: BrowserTab, letters: Str) {
  for letter in letters.chars { tab.click("Switch {letter}") }
}

pub fn fire(tab: BrowserTab, letters: Str, price: Int = 2) {
  flip(tab, letters)
  tab.click("Fire {letters[..1]} + {letters[1..]} ({price.with_noun("unit", "units")})")
}

// Fires pairs, given as "AB CD". In a Lifeboat, it needs the price of each.
pub fn fire_all(tab: BrowserTab, pairs: Str, prices: [Int] = []) {
  for at, letters in pairs.words().list() { fire(tab, letters, prices.get(at) else 2) }
}

// Fires one of Lifeboat 1's cheapest surveys.
pub fn fire_survey(tab: BrowserTab) {
  fire_all(tab, "BC CG DG EF AH EH", prices: [4, 2, 4, 2, 1, 2])
}

pub fn stick(tab: BrowserTab, label: Str, nozzle: Int) {
  tab.click("Label {label}")
  tab.click("Nozzle {nozzle}")
}

// The letters are in the order of the nozzles.
pub fn stick_letters(tab: BrowserTab, letters: Str) {
  for at, letter in letters.bytes { stick(tab, "{Char(letter)}", at + 1) }
}

pub fn label_all(tab: BrowserTab, letters: Str, dead: Int) {
  stick_letters(tab, letters)
  stick(tab, "DEAD", dead)
}

pub const place_button = "Ask ground control to place it"

pub fn ask_to_place(tab: BrowserTab, label: Str) {
  tab.click("Label {label}")
  tab.click(place_button)
}

pub fn dock(tab: BrowserTab) {
  tab.click("Dock by this diagram")
  tab.click("Skip to the end")
}

// Reading the page

pub fn switches_up(tab: BrowserTab) -> Text {
  tab.texts(css(".toggle[aria-pressed=true]")).join("")
}

pub fn readouts(tab: BrowserTab) -> List<Text> { tab.texts(css(".readouts dd")) }
pub fn fuel(tab: BrowserTab) -> List<Text> { tab.texts(css(".fuel p")) }
pub fn log_rows(tab: BrowserTab) -> List<Text> { tab.texts(css(".log tbody tr")) }

pub fn labels_on(tab: BrowserTab, nozzle: Int) -> List<Text> {
  tab.texts(css("#callout-{nozzle} .tape"))
}

pub fn loose_labels(tab: BrowserTab) -> Text { tab.texts(css(".loose .tape")).join(" ") }

// The debrief's words beside each star that was earned.
pub fn goals_met(tab: BrowserTab) -> List<Text> { tab.texts(css(".stars .earned")) }

pub fn stars(tab: BrowserTab) -> Int { goals_met(tab).size }

// What the open hangar says of a model, such as "trainer".
pub fn best_stars(tab: BrowserTab, model: Str) -> Text { tab.name_of(css("#model-{model} .best")) }

pub fn saved_text(tab: BrowserTab, key: Str = "mission") -> Text {
  tab.stored(:local, key) else panic("nothing was saved")
}

// Reading the pictures

// A canvas's color, at fractions of its width and height.
pub fn color_at(tab: BrowserTab, canvas: Str, across: F64, down: F64) -> TestColor {
  box = tab.bounding_box(css(canvas))
  tab.color_at(css(canvas), across * box.width, down * box.height)
}

// The capsule's hull is pale, and the sky is dark.
pub fn is_hull_at(tab: BrowserTab, canvas: Str, across: F64, down: F64) -> Bool {
  color_at(tab, canvas, across, down).r > 130
}

// A point of the blueprint, in squares from the capsule's center.
pub data Spot { right: F64, ahead: F64 }

// The center is at (260, 235) in a drawing that's 520 wide, where a square is 42.
pub fn Spot.in_pixels(self, tab: BrowserTab) -> (F64, F64) {
  scale = tab.bounding_box(css("#blueprint")).width / 520.0
  ((260.0 + 42.0 * @right) * scale, (235.0 - 42.0 * @ahead) * scale)
}

pub fn ink_at(tab: BrowserTab, right: F64, ahead: F64) -> TestColor {
  (x, y) = Spot { right, ahead }.in_pixels(tab)
  tab.color_at(css("#blueprint"), x, y)
}
