import ./game { test_game }
import ./helpers { across, down }

test "only a third word names its victim, and not one who's already soaked" {
  words = [
    across(4, 2, "DAM"), down(6, 2, "ME"), down(6, 4, "T"), down(6, 5, "E"), down(6, 6, "R"),
    down(6, 7, "S"),
  ]
  expect [1, 2, 5].map(laid => about_good_draft(words[laid], test_game(words[..laid], "ETS"))) == [
    "ME fits.",
    "MET fits. The tide will follow it, and soak Mabel!",
    "METERS fits. The tide will follow it.",
  ]
}
