// The spade, as a player uses it.
import test_tabs { BrowserTab, css, open_blank_tab }
import ./grid { Square }
import ./helpers {
  across, at, down, four_words, january_4, keystone, logbook_of, night_after_laying,
}
import ./player {
  campers, click_square, color_of, countdown, dawn_stars, dig, draft, lay, lay_through_tide,
  next_frame, open_daily, open_game, open_january_4, rack, remark, saved_logbook, sleep_soundly,
  spell, store_logbook, touch, wait_out_tide, water_in_row, will_hold,
}

with test_tabs

test "a dig makes room for a better letter, and costs no word or star" {
  tab = open_daily("2026-03-25")
  lay_through_tide(tab, [
    across(9, 5, "LAPDOG"), across(5, 6, "PANDAS"), across(1, 7, "LOOFAH"), down(2, 4, "ALTO"),
  ])
  expect rack(tab) == "RDKCFTVEUU"
  expect campers(tab)[1..3] == ["Otto floods at tide 3", "Priya floods at tide 3"]
  dig(tab, at(2, 5), "L")
  expect rack(tab) == "RDKCFTVEUU" and countdown(tab) == "Tide 2 in 2 words"

  lay(tab, [across(0, 5, "TRUCK")])
  expect remark(tab) == will_hold
  sleep_soundly(tab)
  expect dawn_stars(tab) == "3 of 3 stars"
  expect tab.is_visible("You laid 5 words. Par is 8, with everyone dry.")
}

// The corner of a square where its height is written, with # for dark ink.
fn figure_on(tab: BrowserTab, square: Square) -> List<Text> {
  List.filled_by(9, y => {
    colors =
      List.filled_by(7, x => color_of(tab, square, x: F64(x + 3) / 30.0, y: F64(y + 3) / 30.0))
    colors.map(color => if color.r + color.g + color.b < 200 { "#" } else { "." }).join("")
  })
}

test "the blue and the fates follow a dig at once, and the tides then come through the hole" {
  tab = open_daily("2027-01-04")
  tab.click("Tide 2")
  click_square(tab, at(0, 9))
  next_frame()
  old_height = figure_on(tab, keystone)
  lay_through_tide(tab, four_words)
  next_frame()
  expect figure_on(tab, keystone) != old_height
  expect remark(tab) == will_hold and water_in_row(tab, 4).starts_with("........")
  dig(tab, keystone, "S")
  next_frame()
  expect water_in_row(tab, 4).starts_with(".....~..")
    and tab.is_visible("Blue shows what tide 2 will flood. Pick a later tide to look ahead.")

  expect figure_on(tab, keystone) == old_height
  expect campers(tab) == [
    "Mabel floods at tide 3",
    "Otto floods at tide 3",
    "Priya floods at tide 3",
    "Dev floods at tide 4",
  ]
  expect rack(tab) == "NMSNLLTUIU" and tab.is_disabled("Undo")
  expect tab.is_enabled("Hint (3)") and tab.is_enabled("New letters (3)")

  tab.click("Sleep till dawn")
  expect tab.is_visible("You'll lay no more words, and 4 dry tents will flood.")
  tab.click("Sleep anyway")
  tab.reload()
  expect tab.texts(css(".dawn h2")) == ["Nobody slept dry."]
  expect tab.is_visible("You laid 4 words. Par is 6, with everyone dry.")
}

test "a hole can be filled again, and undoing that stops at the dig" {
  tab = open_january_4(four_words)
  dig(tab, keystone, "S")
  draft(tab, four_words[0])
  expect rack(tab) == "NMNLLTUIU"
  tab.press("enter")
  expect remark(tab) == will_hold

  tab.click("Undo")
  expect remark(tab) == "STERNS fits." and rack(tab) == "NMNLLTUIU"
  expect tab.is_disabled("Undo") and tab.is_disabled("Dig (0)")
  tab.press("enter")
  sleep_soundly(tab)
  expect dawn_stars(tab) == "3 of 3 stars"
  expect tab.is_visible("You laid 5 words. Par is 6, with everyone dry.")
}

test "the spade needs a picked letter and an empty hand, and leaves the tides and the deal alone" {
  tab = open_daily("2027-01-04")
  expect tab.is_disabled("Dig (1)")
  lay(tab, four_words[..2])
  click_square(tab, at(5, 5))
  expect tab.is_disabled("Dig (1)")
  click_square(tab, keystone)
  spell(tab, "T")
  expect tab.is_disabled("Dig (1)")

  tab.click("Erase a letter")
  tab.click("Dig out the S")
  expect countdown(tab) == "Tide 1 after this word" and tab.is_disabled("Dig (0)")
  lay(tab, [four_words[2]])
  expect countdown(tab) == "Here comes tide 1"
  wait_out_tide()
  expect rack(tab) == "SMSNXTTIIU"
}

test "a dig that would break a word is explained, and spends nothing" {
  set_time_limit(180s)
  tab = open_january_4(four_words)
  before = saved_logbook(tab)
  (square, letter, run) = each((at(3, 4), "R", "STE"), (at(8, 2), "B", "URPED"))
  dig(tab, square, letter)
  expect tab.is_visible("Digging there would leave {run}, which isn't in the word list.")
  expect saved_logbook(tab) == before and remark(tab) == will_hold and tab.is_enabled("Undo")
  dig(tab, keystone, "S")
  expect tab.is_disabled("Dig (0)")
}

test "there's no digging while a tide comes in, at dawn or while watching" {
  tab = open_january_4(four_words)
  expect tab.count(css(".tools button")) == 5
  tab.click("Sleep till dawn")
  click_square(tab, keystone)
  expect countdown(tab) == "Here comes tide 2" and tab.is_disabled("Dig (1)")
  tab.reload()
  expect tab.is_visible("Everyone slept dry!") and not tab.has_text(css("main"), "Dig")
  for name in ["Show a wall that holds", "Next"] { tab.click(name) }
  click_square(tab, keystone)
  expect remark(tab) == "Word 1 of 4: STERNS." and not tab.has_text(css("main"), "Dig")
}

// The last letter of EXISTS, which the wall can do without.
const spare = at(13, 6)

fn is_bare(tab: BrowserTab, square: Square) -> Bool {
  next_frame()
  color_of(tab, square).b > 100
}

test "a dig outlasts a reload, reaches another tab, and is given back by starting over" {
  set_time_limit(300s)
  tab = open_daily("2027-01-04")
  other = open_game()
  lay_through_tide(tab, four_words)
  expect not is_bare(tab, spare) and not is_bare(other, spare)
  dig(tab, spare, "S")
  expect remark(tab) == will_hold
  tab.reload()
  for shown in [tab, other] {
    expect is_bare(shown, spare) and remark(shown) == will_hold
    click_square(shown, keystone)
    expect shown.is_disabled("Dig (0)")
  }

  if each(true, false) {
    for name in ["Start over", "Clear the wall"] { tab.click(name) }
  } else {
    sleep_soundly(tab)
    tab.click("Try again")
  }

  expect tab.is_visible("Dig (1)") and other.is_visible("Dig (1)")
}

test "a tab that missed another's dig can't dig too, or undo its way back to the spade" {
  set_time_limit(180s)
  tab = open_january_4(four_words)
  var newer = saved_logbook(tab)
  newer.diaries[january_4.name].moves.push(:dig(spare))
  store_logbook(tab, newer, is_heard: false)
  if each(true, false) { dig(tab, keystone, "S") } else { tab.click("Undo") }
  expect tab.is_visible("Another tab has played on this beach, so here's how it stands now.")
  expect saved_logbook(tab) == newer and tab.is_disabled("Dig (0)") and tab.is_disabled("Undo")

  // Undo has left its word in hand, over the hole.
  tab.press("escape")
  expect is_bare(tab, spare) and not is_bare(tab, keystone)
}

test "on a phone, a letter is dug out by touch alone, and nothing scrolls sideways" {
  tab = open_blank_tab()
  tab.add_touch_screen()
  tab.resize(390, 844)
  store_logbook(tab, logbook_of(night_after_laying(january_4, four_words)))
  tab.visit("/")
  tab.set_frame_rate(4)

  touch(tab, keystone)
  tab.finger_up()
  (undo, spade) = (tab.bounding_box("Undo"), tab.bounding_box("Dig out the S"))
  expect spade.y == undo.y and spade.y + spade.height <= 844.0
  expect not tab.overflows_horizontally(css("html"))
    and not tab.overflows_horizontally("Dig out the S")
  tab.tap("Dig out the S")
  expect tab.is_disabled("Dig (0)") and campers(tab)[0] == "Mabel floods at tide 3"
  expect not tab.overflows_horizontally(css("html"))
}
