import test_tabs { BrowserTab, css }
import ./grid { Square }
import ./helpers { across, at, down }
import ./player {
  campers, click_square, color_of, countdown, draft, lay, next_frame, open_game, point_at, position,
  rack, remark, spell, touch, usual_prompt, visit_beach, wait_out_tide, water_in_row,
}

with test_tabs

test "a typed word takes its letters from the rack, and is painted where it's laid" {
  tab = open_game()
  expect rack(tab) == "SDTRSNLEOA" and tab.is_disabled("Lay word")
  draft(tab, across(5, 8, "SAND"))
  expect rack(tab) == "TRSLEO" and remark(tab).starts_with("SAND fits.")
  tab.press("enter")
  expect rack(tab).size == 10 and tab.is_disabled("Lay word")

  next_frame()
  (sand, sandbag, sponge) =
    (color_of(tab, at(4, 8)), color_of(tab, at(5, 8)), color_of(tab, at(6, 8)))
  expect sand.r > 180 and sand.b > 120 and sandbag.r < 140 and sponge.r > 200 and sponge.b < 100
}

test "a word can be laid with the buttons, and Enter doesn't press the last one again" {
  tab = open_game()
  for name in ["D", "O", "N", "Erase a letter", "T", "Across"] { tab.click(name) }
  expect position(tab) == "down from column 5, row 5." and remark(tab).starts_with("DOT fits.")
  tab.press("enter")
  expect rack(tab).size == 10
}

test "each mistake is explained, and can't be laid" {
  tab = open_game()
  lay(tab, [across(4, 4, "SLANTS")])
  for (placement, reason) in [
    (across(0, 8, "ZOO"), "You have no Z to spare."),
    (across(0, 8, "RED"), "It has to touch a word that's already there."),
    (across(13, 8, "RED"), "That runs off the edge of the beach."),
    (across(5, 6, "RED"), "Letters can't go on a tent, on a rock or in the sea."),
    (across(9, 5, "RED"), "SR isn't in the word list."),
  ] {
    lay(tab, [placement])
    expect remark(tab) == reason and tab.is_disabled("Lay word")
    tab.press("escape")
  }

  draft(tab, down(3, 3, "RED"))
  tab.press("right")
  expect remark(tab) == "Your E is on top of a different letter."
}

test "a draft is dragged by any letter, nudged by the arrows and turned by a tap" {
  tab = open_game()
  spell(tab, "SAND")
  point_at(tab, at(6, 4))
  tab.pointer_down()
  point_at(tab, at(9, 2))
  tab.pointer_up()
  point_at(tab, at(5, 5))
  expect position(tab) == "across from column 8, row 3."
  tab.press("left")
  tab.press("down")
  click_square(tab, at(8, 3))
  expect position(tab) == "down from column 7, row 4."
}

test "an interrupted touch doesn't turn the draft" {
  tab = open_game()
  touch(tab, at(4, 4))
  tab.cancel_touch()
  point_at(tab, at(9, 2))
  expect position(tab) == "across from column 5, row 5."
}

test "the browser's shortcuts and other keys aren't taken for letters" {
  tab = open_game()
  for key in ["ctrl+a", "1", "f2", "backspace"] { tab.press(key) }
  expect remark(tab) == usual_prompt
}

test "the preview paints the next tide, or a later one that's picked" {
  tab = open_game()
  expect campers(tab)
    == ["Mabel floods at tide 2", "Otto floods at tide 3", "Priya floods at tide 4"]
  next_frame()
  expect water_in_row(tab, 4) == ".....~~~~......"
  tab.click("Tide 2")
  next_frame()
  expect water_in_row(tab, 4) == "...~~~~~~~~...."
  tab.press("4")
  next_frame()
  expect water_in_row(tab, 4) == "~~.~~~~~~~~~~.~"
}

test "the preview follows the draft, as soon as it's a word" {
  tab = open_game()
  lay(tab, [across(4, 5, "STRAND")])
  expect countdown(tab) == "Tide 1 in 2 words" and tab.count(css(".laid")) == 1
  tab.click("Tide 2")
  draft(tab, down(7, 5, "A"))
  next_frame()
  expect [water_in_row(tab, 5), water_in_row(tab, 6)] == [".......~.......", ".....~.~~......"]

  spell(tab, "S")
  next_frame()
  expect [water_in_row(tab, 5), water_in_row(tab, 6)] == [".......~.......", "..............."]
  expect campers(tab)[0] == "Mabel floods at tide 3"
}

test "the third word's victim is named beforehand, and is soaked afterward" {
  tab = open_game()
  visit_beach(tab, "Sea View")
  lay(tab, [across(8, 9, "HE"), across(7, 9, "T")])
  draft(tab, across(10, 9, "Y"))
  expect remark(tab) == "THEY fits. The tide will follow it, and soak Mabel!"

  // Her tent has a red badge, and then a puddle.
  next_frame()
  badge = color_of(tab, at(3, 3), x: 0.96, y: 0.12)
  expect badge.r > 180 and badge.g < 90
  tab.press("enter")
  wait_out_tide()
  expect campers(tab)[..2] == ["Mabel soaked by tide 1", "Otto floods at tide 3"]
  (puddle, sand) =
    (color_of(tab, at(3, 3), x: 0.95, y: 0.78), color_of(tab, at(11, 5), x: 0.95, y: 0.78))
  expect (puddle.r, puddle.g, puddle.b) == (0x3d, 0x93, 0xb8) and sand.r > sand.b
}

test "the beach and the rack fit the window together, and a tap lands on its square" {
  tab = open_game()
  (width, height) = each((360, 640), (844, 390), (1280, 720))
  tab.resize(width, height)
  button = tab.bounding_box("Lay word")
  expect not tab.overflows_horizontally(css("html")) and button.y + button.height <= F64(height)

  touch(tab, at(14, 9))
  tab.finger_up()
  expect position(tab) == "across from column 15, row 10."
}

fn fits_window(tab: BrowserTab, width: Int, height: Int) -> Bool {
  tab.resize(width, height)
  beach = tab.bounding_box(css("#beach"))
  others = tab.bounding_boxes(css(".remark, .hand button"))
  is_usable =
    beach.width >= 300.0 and others.all(box => box.width >= 24.0 and not box.overlaps(beach))
  is_usable
    and not tab.overflows_horizontally(css("html"))
    and (others + [beach]).all(box => { box.y >= 0.0 and box.y + box.height <= F64(height) })
}

test "the beach, the remark and the rack all show at once, in a window of any shape" {
  set_time_limit(600s)
  tab = open_game()
  var misfits = List<(Int, Int)>()
  for width in [360, 430, 568, 667, 768, 864, 865, 1024, 1366] {
    for height in [320, 390, 480, 592, 593, 640, 768, 1024] {
      // No phone is both this narrow and this short.
      if width < 568 and height < 640 { continue }
      if not fits_window(tab, width, height) { misfits.push((width, height)) }
    }
  }

  expect misfits == []
}

test "random play never breaks the page" {
  set_time_limit(180s)
  open_game().run_random_steps(60)
}

// The dots move, so this looks along the whole distance from one to the next.
fn has_trail(tab: BrowserTab, square: Square) -> Bool {
  colors = List.filled_by(5, step => color_of(tab, square, x: 0.5, y: 0.3 + 0.05 * F64(step)))
  colors.any(color => color.b > color.r + 60)
}

test "a trail leads to a tent that only a later tide will reach" {
  tab = open_game()
  next_frame()
  expect has_trail(tab, at(3, 5)) and not has_trail(tab, at(8, 5))
}
