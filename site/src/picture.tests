// The preview, the tides and the heights, read back from the canvas.
import test_tabs { BrowserTab, becomes_true, css, wait }
import ./flood { Flood }
import ./grid { Square, all_squares, columns, rows }
import ./helpers { across, at, down, night_after_laying, soggy_bottom }
import ./player {
  campers, color_of, countdown, draft, lay, next_frame, open_daily, open_game, open_night, rack,
  remark, spell, visit_beach, wait_out_tide, water_in_row, will_hold,
}
import ./wall { Placement }

with test_tabs

// How long a tide takes to reach its height.
const rising_time = 2250ms

test "the preview paints the next tide, or a later one that's picked" {
  tab = open_game()
  expect campers(tab)
    == ["Mabel floods at tide 2", "Otto floods at tide 3", "Priya floods at tide 4"]
  next_frame()
  expect water_in_row(tab, 4) == ".....~~~~......"
  tab.click("Tide 2")
  next_frame()
  expect water_in_row(tab, 4) == "...~~~~~~~~...."
  tab.press("4")
  next_frame()
  expect water_in_row(tab, 4) == "~~.~~~~~~~~~~.~"
}

test "the preview follows the draft, as soon as it's a word" {
  tab = open_game()
  lay(tab, [across(4, 5, "STRAND")])
  expect countdown(tab) == "Tide 1 in 2 words" and tab.count(css(".laid")) == 1
  tab.click("Tide 2")
  draft(tab, down(7, 5, "A"))
  next_frame()
  expect [water_in_row(tab, 5), water_in_row(tab, 6)] == [".......~.......", ".....~.~~......"]

  spell(tab, "S")
  next_frame()
  expect [water_in_row(tab, 5), water_in_row(tab, 6)] == [".......~.......", "..............."]
  expect campers(tab)[0] == "Mabel floods at tide 3"
}

test "the third word's victim is named beforehand, and is soaked afterward" {
  tab = open_game()
  visit_beach(tab, "Sea View")
  lay(tab, [across(8, 9, "HE"), across(7, 9, "T")])
  draft(tab, across(10, 9, "Y"))
  expect remark(tab) == "THEY fits. The tide will follow it, and soak Mabel!"

  // Her tent has a red badge, and then a puddle.
  next_frame()
  badge = color_of(tab, at(3, 3), x: 0.96, y: 0.12)
  expect badge.r > 180 and badge.g < 90
  tab.press("enter")
  wait_out_tide()
  expect campers(tab)[..2] == ["Mabel soaked by tide 1", "Otto floods at tide 3"]
  (puddle, sand) =
    (color_of(tab, at(3, 3), x: 0.95, y: 0.78), color_of(tab, at(11, 5), x: 0.95, y: 0.78))
  expect (puddle.r, puddle.g, puddle.b) == (0x3d, 0x93, 0xb8) and sand.r > sand.b
}

// The dots move, so this looks along the whole distance from one to the next.
fn has_trail(tab: BrowserTab, square: Square) -> Bool {
  colors = List.filled_by(5, step => color_of(tab, square, x: 0.5, y: 0.3 + 0.05 * F64(step)))
  colors.any(color => color.b > color.r + 60)
}

test "a trail leads to a tent that only a later tide will reach" {
  tab = open_game()
  next_frame()
  expect has_trail(tab, at(3, 5)) and not has_trail(tab, at(8, 5))
}

test "the third word brings the flood that was painted as its preview" {
  set_time_limit(180s)
  tab = open_game()
  lay(tab, [across(4, 3, "STRAND"), down(8, 3, "NO")])
  next_frame()
  expect water_in_row(tab, 4) == ".....~~~~......"

  draft(tab, down(7, 2, "HA"))
  next_frame()
  flood: List<Text> = ["..~~~~~.~~~~...", "...............", "..............."]
  expect [2, 3, 4].map(row => water_in_row(tab, row)) == flood
  expect countdown(tab) == "Tide 1 after this word"

  tab.press("enter")
  wait(rising_time)
  expect [2, 3, 4].map(row => water_in_row(tab, row)) == flood

  // Nothing can be played until the water has gone.
  spell(tab, "NO")
  expect remark(tab) == "Tide 1 is coming in…" and rack(tab) == ""
  wait(2s)
  expect rack(tab).size == 10 and countdown(tab) == "Tide 2 in 3 words"
  expect tab.is_disabled("Tide 1")
}

// A whole night at Soggy Bottom, in which each third word changes the flood that it brings. Its
// tests read the whole beach back, and compare it with the flood that's proved.
const long_night: List<Placement> = [
  across(11, 5, "CYST"), down(11, 1, "ASPECT"), across(7, 1, "SORTA"), across(7, 4, "BUDGE"),
  across(3, 5, "NAVIES"), across(0, 6, "SCION"), down(3, 5, "NOW"), down(4, 5, "ANEW"),
  across(3, 2, "COMMON"), across(4, 8, "WIFELY"), across(9, 9, "ONLINE"), down(1, 3, "BATCH"),
]

// A tent hides the ground that it's on.
fn chart(is_wet: fn(Square) -> Bool) -> List<Text> {
  all_squares.chunks(columns).map(squares => {
    squares
      .map(square => {
        if soggy_bottom.beach.tents.has(square) { return "^" }
        if is_wet(square) { "~" } else { "." }
      })
      .join("")
  })
}

fn painted(tab: BrowserTab) -> List<Text> {
  water = List.filled_by(rows, row => water_in_row(tab, row))
  chart(square => water[square.row][square.column] == '~')
}

fn chart_of(flood: Flood) -> List<Text> { chart(square => flood.is_wet(square)) }

test "every tide is painted on just the squares that its preview was" {
  set_time_limit(600s)
  tide = each(1..=4)
  before = night_after_laying(soggy_bottom, long_night[..3 * tide - 1])
  tab = open_night(before)
  draft(tab, long_night[3 * tide - 1])
  next_frame()
  preview = painted(tab)
  expect preview
    == chart_of(night_after_laying(soggy_bottom, long_night[..3 * tide]).game.floods[tide - 1])
  expect preview != chart_of(before.game.forecast(tide))

  tab.press("enter")
  wait(rising_time)
  expect remark(tab) == "Tide {tide} is coming in…" and painted(tab) == preview
}

test "a word that's laid while a later tide is picked brings only the tide that's due" {
  set_time_limit(300s)
  after = night_after_laying(soggy_bottom, long_night[..6]).game
  (due, picked) = (chart_of(after.floods[1]), chart_of(after.forecast(4)))
  expect due != picked and chart_of(after.forecast(3)) != picked

  tab = open_night(night_after_laying(soggy_bottom, long_night[..5]))
  tab.click("Tide 4")
  draft(tab, long_night[5])
  next_frame()
  expect painted(tab) == picked
  expect remark(tab) == "SCION fits. The tide will follow it."

  tab.press("enter")
  wait(rising_time)
  expect countdown(tab) == "Here comes tide 2" and painted(tab) == due

  wait(2s)
  expect countdown(tab) == "Tide 3 in 3 words" and painted(tab) == picked
}

test "sleeping paints each remaining tide in turn, and a word in hand counts for nothing" {
  set_time_limit(300s)
  night = night_after_laying(soggy_bottom, long_night[..8])
  tab = open_night(night)
  expect remark(tab) == will_hold
  draft(tab, long_night[8])
  tab.click("Sleep till dawn")
  for tide in [3, 4] {
    expect becomes_true(4s, () => remark(tab) == "Tide {tide} is coming in…")
    wait(rising_time)
    expect painted(tab) == chart_of(night.game.forecast(tide))
  }
}

// How many rows of a phone's pixels have dark ink, in the corner where a square's height is
// written.
fn inked_rows(tab: BrowserTab, square: Square) -> Int {
  var count = 0
  for y in 0..16 {
    colors = List.filled_by(7, x => color_of(tab, square, x: F64(x + 3) / 25.0, y: F64(y) / 25.0))
    if colors.any(color => color.r + color.g + color.b < 270) { count += 1 }
  }

  count
}

test "on a phone, a height is tall and dark, under the blue, on dry sand and at a tent" {
  set_time_limit(300s)
  tab = open_daily("2027-01-04")
  tab.resize(390, 844)
  tab.click("Tide 3")
  next_frame()
  expect water_in_row(tab, 8).starts_with("~~~...")
  for square in [at(1, 8), at(5, 8), at(7, 4)] { expect inked_rows(tab, square) >= 8 }

  // The dunes have no figure.
  expect inked_rows(tab, at(10, 9)) == 0
}
