import test_tabs { css }
import ./coast { solutions }
import ./player { lay, open_game }

with test_tabs

test "a move in a tab that was left open doesn't wipe out the words laid in another" {
  set_time_limit(180s)
  (forgotten, tab) = (open_game(), open_game())
  lay(tab, solutions[0][..2])
  forgotten.click("New letters (3)")
  tab.reload()
  expect tab.texts(css("#countdown")) == ["Tide 1 after this word"]
  expect tab.is_enabled("New letters (2)")
}
