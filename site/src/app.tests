// The page as a whole: a first night, fitting its window, and random play.
import test_tabs { BrowserTab, css }
import ./helpers { at }
import ./player {
  click_square, dawn_stars, open_game, position, remark, spell, touch, wait_out_tide, will_hold,
}

with test_tabs

test "the first night in README.md goes as it says" {
  set_time_limit(180s)
  tab = open_game()
  spell(tab, "SLANTS")
  expect remark(tab) == "SLANTS fits."
  for (square, word, said) in [
    (at(9, 5), "ORDERS", "ORDERS fits."),
    (at(1, 5), "RELOAD", "RELOAD fits. The tide will follow it."),
  ] {
    tab.press("enter")
    click_square(tab, square)
    spell(tab, word)
    expect remark(tab) == said
  }

  tab.press("enter")
  wait_out_tide()
  click_square(tab, at(12, 3))
  tab.press("space")
  spell(tab, "AGENTS")
  expect remark(tab) == "AGENTS fits."
  tab.press("enter")
  expect remark(tab) == will_hold
  tab.click("Sleep till dawn")
  for _ in 0..3 { wait_out_tide() }
  expect remark(tab) == "Good morning. Everyone slept dry!" and dawn_stars(tab) == "3 of 3 stars"
}

test "the beach and the rack fit the window together, and a tap lands on its square" {
  tab = open_game()
  (width, height) = each((360, 640), (844, 390), (1280, 720))
  tab.resize(width, height)
  button = tab.bounding_box("Lay word")
  expect not tab.overflows_horizontally(css("html")) and button.y + button.height <= F64(height)

  touch(tab, at(14, 9))
  tab.finger_up()
  expect position(tab) == "across from column 15, row 10."
}

fn fits_window(tab: BrowserTab, width: Int, height: Int) -> Bool {
  tab.resize(width, height)
  beach = tab.bounding_box(css("#beach"))
  others = tab.bounding_boxes(css(".remark, .hand button"))
  is_usable =
    beach.width >= 300.0 and others.all(box => box.width >= 24.0 and not box.overlaps(beach))
  is_usable
    and not tab.overflows_horizontally(css("html"))
    and (others + [beach]).all(box => { box.y >= 0.0 and box.y + box.height <= F64(height) })
}

test "the beach, the remark and the rack all show at once, in a window of any shape" {
  set_time_limit(600s)
  tab = open_game()
  var misfits = List<(Int, Int)>()
  for width in [360, 430, 568, 667, 768, 864, 865, 1024, 1366] {
    for height in [320, 390, 480, 592, 593, 640, 768, 1024] {
      // No phone is both this narrow and this short.
      if width < 568 and height < 640 { continue }
      if not fits_window(tab, width, height) { misfits.push((width, height)) }
    }
  }

  expect misfits == []
}

test "random play never breaks the page" {
  set_time_limit(180s)
  open_game().run_random_steps(60)
}
