// What the page says: its remarks, warnings, notices and questions, and each sentence that it works
// out. The views keep only their own labels, and the help and the campers their fixed text.
import time { Date }
import ./almanac { Progress }
import ./beach { Tide }
import ./campers { camper_in }
import ./coast { Site }
import ./game { Game, Refusal, has_stayed_dry, will_flood }
import ./logbook { Score }
import ./outlook { Fate }
import ./walkthrough { Walkthrough }
import ./wall { Misfit, Placement }
import ./words { text_of }

const all_clear = "The wall will hold! You can sleep till dawn."
const opening_was_watched = "You've watched this opening, so it earns two stars at most."

pub const star_was_docked = "{opening_was_watched} Try another first word for three."
pub const no_hint_fits = "No short word fits. Try new letters, or sleep till dawn."
pub const another_tab_played = "Another tab has played on this beach, so here's how it stands now."
pub const postcard_copied = "Your postcard is ready to paste."
pub const postcard_not_copied = "This browser wouldn't copy it."
pub const before_starting_over = "The wall is cleared, and the same letters are dealt again."

// The page may open on a finished night, so a loss is told at dawn too, in place of the verdict
// that the side panel has.
pub table SaveWarning | is_shown_at_dawn: Bool | sentence: Str {
  unreadable          | false                  | "Your saved nights and scores couldn't be read, so this is a fresh start."
  lost_entries        | true                   | "Some of your saved nights or scores couldn't be read. The rest are safe."
  cut_short           | false                  | "Part of your saved night couldn't be restored. Your next move will replace it."
}

pub fn about_save(warnings: [SaveWarning]) -> Text? {
  if warnings.is_empty() { none } else { warnings.map(warning => warning.sentence).join(" ") }
}

pub fn about_watched_opening(draft: Placement) -> Text {
  "{text_of(draft.word)} fits. {opening_was_watched}"
}

// A third word can't be undone, so this says what its tide will do.
pub fn about_good_draft(draft: Placement, game: Game) -> Text {
  fits = "{game.wall.whole_word(draft)} fits."
  tide = game.next_tide() else return fits
  if game.words_until_tide() > 1 { return fits }

  flood = game.preview(draft, tide)
  var victims = List<Text>()
  for number, tent in game.beach.tents {
    if flood.is_wet(tent) and game.dry_tents().has(tent) { victims.push(camper_in(number).called) }
  }

  if victims.is_empty() { return "{fits} The tide will follow it." }
  "{fits} The tide will follow it, and soak {victims.join(" and ")}!"
}

pub fn about_refusal(refusal: Refusal) -> Text {
  match refusal {
    :misfit(misfit) => about_misfit(misfit)
    :not_on_rack(letter) => "You have no {Char(letter)} to spare."
    :no_swaps_left => "You have no swaps left."
    :no_digs_left => "You've had your dig for tonight."
    :nothing_to_dig => "There's no letter there to dig out."
    :night_is_over => "The night is over."
  }
}

fn about_misfit(misfit: Misfit) -> Text {
  match misfit {
    :off_the_beach => "That runs off the edge of the beach."
    :not_sand(_) => "Letters can't go on a tent, on a rock or in the sea."
    :clash(tile) => "Your {Char(tile.letter)} is on top of a different letter."
    :nothing_new => "Add a letter of your own."
    :too_short => "A word needs at least two letters."
    :not_joined => "It has to touch a word that's already there."
    :not_a_word(run) => "{run} isn't in the word list."
    :breaks_a_word(run) => "Digging there would leave {run}, which isn't in the word list."
  }
}

pub fn about_position(draft: Placement) -> Text {
  "Your word runs {draft.direction.name} from column {draft.start.column + 1}, row {draft.start.row + 1}."
}

pub fn countdown(game: Game) -> Text {
  tide = game.next_tide() else return "The night is over"
  words = game.words_until_tide()
  if words == 1 { "Tide {tide} after this word" } else { "Tide {tide} in {words} words" }
}

pub fn tide_is_coming(tide: Tide) -> Text { "Tide {tide} is coming in…" }

pub fn here_comes(tide: Tide) -> Text { "Here comes tide {tide}" }

pub fn about_preview(tide: Tide) -> Text {
  "Blue shows what tide {tide} will flood. Pick a later tide to look ahead."
}

pub fn before_sleeping(tents_at_risk: Int) -> Text {
  "You'll lay no more words, and {tents_at_risk.with_noun("dry tent", "dry tents")} will flood."
}

pub fn about_fate(fate: Fate) -> Text {
  match fate {
    :safe => "safe all night"
    :threatened(tide) => "floods at tide {tide}"
    :soaked(tide) => "soaked by tide {tide}"
  }
}

pub fn how_they_slept(camper: Str, fate: Fate) -> Text {
  if fate is :safe { "{camper} slept dry." } else { "{camper} was {about_fate(fate)}." }
}

pub fn verdict(game: Game) -> Text {
  spec tents = game.beach.tents
  spec saved = tents.count(tent => has_stayed_dry(game.floods, tent))
  claim (result == "Everyone slept dry!")
    == every tent in tents { has_stayed_dry(game.floods, tent) }
  claim if saved == 0 and tents.size > 0 { result == "Nobody slept dry." }
  claim if 0 < saved < tents.size { result == "{saved} of {tents.size} slept dry." }

  dry = game.dry_tents().size
  if dry == game.beach.tents.size { return "Everyone slept dry!" }
  if dry == 0 { "Nobody slept dry." } else { "{dry} of {game.beach.tents.size} slept dry." }
}

pub fn good_morning(game: Game) -> Text { "Good morning. {verdict(game)}" }

pub fn tally(words: Int, par: Int?) -> Text {
  laid = "You laid {words.with_noun("word", "words")}."
  if par is some(target) { "{laid} Par is {target}, with everyone dry." } else { laid }
}

pub fn tally_of_model(words: Int) -> Text { "This wall took {words} words. Watching isn't scored." }

// What to do next, for someone who hasn't begun a word.
pub fn prompt(game: Game) -> Text {
  spec dry = game.beach.tents.filter(tent => has_stayed_dry(game.floods, tent))
  claim if not game.is_over() {
    (result == all_clear)
      == (not dry.is_empty() and every tent in dry { not will_flood(game, tent) })
  }

  if game.dry_tents().is_empty() {
    return "Everyone is soaked. You may as well sleep till dawn."
  }

  if game.tents_at_risk().is_empty() { return all_clear }
  "Pick a square, then type a word or tap its letters."
}

pub fn about_step(walkthrough: Walkthrough) -> Text {
  words = walkthrough.model.game.words_laid
  if walkthrough.last_move() is some(:lay(placement)) {
    return "Word {walkthrough.step} of {words}: {text_of(placement.word)}."
  }

  if walkthrough.is_at_end() {
    return "Then sleep till dawn. Tide 4 is held back, and everyone is dry."
  }

  "This wall takes {words} words. Press Next to see the first."
}

pub fn about_best(site: Site, best: Score?) -> Text {
  tents = site.beach.tents.size
  if best is some(score) {
    return "Best: {score.dry} of {tents} dry, in {score.words.with_noun("word", "words")}"
  }

  if site.par is some(par) { "{tents} tents, par {par}" } else { "{tents} tents, uncharted" }
}

pub fn about_day(date: Date, progress: Progress) -> Text {
  match progress {
    :untouched => "{date}"
    :begun => "{date}, begun"
    :scored(stars) => "{date}, {stars} of 3 stars"
  }
}
