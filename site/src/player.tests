// The steps and questions that the page tests share.
import json
import test_tabs { BrowserTab, TestColor, css, open_blank_tab, open_tab, wait }
import ./grid { Square }
import ./helpers { logbook_of }
import ./logbook { Logbook }
import ./night { Night }
import ./wall { Placement }
import ./words { text_of }

// These are written out again, so that a slip in wording.stet fails a test.
pub const usual_prompt = "Pick a square, then type a word or tap its letters."
pub const will_hold = "The wall will hold! You can sleep till dawn."

pub const some_were_lost =
  "Some of your saved nights or scores couldn't be read. The rest are safe."

pub const all_was_lost = "Your saved nights and scores couldn't be read, so this is a fresh start."

pub const was_cut_short =
  "Part of your saved night couldn't be restored. Your next move will replace it."

pub fn open_game() -> BrowserTab {
  tab = open_tab("/")
  tab.set_frame_rate(4)
  tab
}

pub fn open_daily(date: Str) -> BrowserTab {
  open_saved_game(Logbook { last_site: "Daily Sands, {date}" })
}

// Plays these words on January 4's beach, and waits for the first tide.
pub fn open_january_4(words: [Placement]) -> BrowserTab {
  tab = open_daily("2027-01-04")
  lay_through_tide(tab, words)
  tab
}

pub fn open_night(night: Night) -> BrowserTab { open_saved_game(logbook_of(night)) }

pub fn open_saved_game(book: Logbook) -> BrowserTab { open_stored_text(json.encode(book)) }

pub fn open_stored_text(text: Str) -> BrowserTab {
  tab = open_blank_tab()
  tab.store(:local, "logbook", text)
  tab.visit("/")
  tab.set_frame_rate(4)
  tab
}

pub fn saved_logbook(tab: BrowserTab) -> Logbook {
  json.decode<Logbook>(tab.stored(:local, "logbook") else "")
}

// Saves as another tab would. A tab that the browser has frozen doesn't hear of that.
pub fn store_logbook(tab: BrowserTab, book: Logbook, is_heard: Bool = true) {
  tab.store(:local, "logbook", json.encode(book), is_heard: is_heard)
}

pub fn visit_beach(tab: BrowserTab, name: Str) {
  tab.click("Beaches")
  tab.click(css(".beach-card", showing: name))
}

// The score or the par on each card, once "Beaches" is open.
pub fn beach_cards(tab: BrowserTab) -> List<Text> { tab.texts(css(".beach-card small")) }

// Opens "Beaches", where the month is March 2027, and turns the calendar back.
pub fn open_calendar(tab: BrowserTab, months_back: Int) {
  tab.click("Beaches")
  for _ in 0..months_back { tab.click("Previous month") }
}

// Where a point of a square is on the canvas. (0.5, 0.5) is the square's middle.
pub fn spot(tab: BrowserTab, square: Square, x: F64 = 0.5, y: F64 = 0.5) -> (F64, F64) {
  side = tab.bounding_box(css("#beach")).width / 15.0
  ((F64(square.column) + x) * side, (F64(square.row) + 1.3 + y) * side)
}

pub fn point_at(tab: BrowserTab, square: Square) {
  (x, y) = spot(tab, square)
  tab.point_at(css("#beach"), x, y)
}

pub fn click_square(tab: BrowserTab, square: Square) {
  point_at(tab, square)
  tab.pointer_down()
  tab.pointer_up()
}

// Puts a finger on a square, and leaves it there.
pub fn touch(tab: BrowserTab, square: Square, finger: Int = 1) {
  (x, y) = spot(tab, square)
  tab.finger_down(css("#beach"), x, y, finger: finger)
}

pub fn spell(tab: BrowserTab, word: Str) {
  for letter in word.lower_ascii().chars { tab.press("{letter}") }
}

pub fn draft(tab: BrowserTab, placement: Placement) {
  click_square(tab, placement.start)
  if not position(tab).starts_with(placement.direction.name) { tab.press("space") }
  spell(tab, text_of(placement.word))
}

pub fn lay(tab: BrowserTab, placements: [Placement]) {
  for placement in placements {
    draft(tab, placement)
    tab.press("enter")
  }
}

pub fn wait_out_tide() { wait(4s) }

// Lays three words, waits for their tide, and lays the rest.
pub fn lay_through_tide(tab: BrowserTab, words: [Placement]) {
  lay(tab, words[..3])
  wait_out_tide()
  lay(tab, words[3..])
}

pub fn dig(tab: BrowserTab, square: Square, letter: Str) {
  click_square(tab, square)
  tab.click("Dig out the {letter}")
}

// Sleeps behind a wall that holds, so nothing is asked. A reload saves waiting for the tides.
pub fn sleep_soundly(tab: BrowserTab) {
  tab.click("Sleep till dawn")
  tab.reload()
}

// Plays a night from dusk to dawn. A reload saves waiting for each tide.
pub fn play_night(tab: BrowserTab, placements: [Placement]) {
  for before_tide in placements.chunks(3) {
    lay(tab, before_tide)
    tab.reload()
  }

  tab.click("Sleep till dawn")
  if tab.is_visible("Sleep anyway") { tab.click("Sleep anyway") }
  tab.reload()
}

pub fn dawn_stars(tab: BrowserTab) -> Text { tab.name_of(css(".dawn .stars")) }

pub fn position(tab: BrowserTab) -> Text {
  tab.name_of(css("#beach")).replace("The beach. Your word runs ", "")
}

pub fn remark(tab: BrowserTab) -> Text { tab.texts(css(".remark")).join("") }

pub fn countdown(tab: BrowserTab) -> Text { tab.texts(css("#countdown")).join("") }

pub fn rack(tab: BrowserTab) -> Text { tab.texts(css(".rack button:enabled")).join("") }

// By default this looks near the bottom right corner, which is clear of the letter and of any
// trickle.
pub fn color_of(tab: BrowserTab, square: Square, x: F64 = 0.68, y: F64 = 0.8) -> TestColor {
  (left, top) = spot(tab, square, x: x, y: y)
  tab.color_at(css("#beach"), left, top)
}

pub fn next_frame() { wait(250ms) }

pub fn campers(tab: BrowserTab) -> List<Text> { tab.texts(css(".campers li")) }

// Reads a row off the canvas, with ~ for each square that's painted blue.
pub fn water_in_row(tab: BrowserTab, row: Int) -> Text {
  colors = List.filled_by(15, column => color_of(tab, Square { column, row }))
  colors.map(color => if color.b > max(color.r + 30, color.g) { "~" } else { "." }).join("")
}
