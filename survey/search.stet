// Looks for a night that keeps everyone dry. It's too slow for the page, which reads its answers.
import /site/src/choices { distinct_choices }
import /site/src/coast { Site }
import /site/src/game { Game }
import /site/src/hints { cost_after, suggest }
import /site/src/models { longest_model }
import /site/src/wall { Placement }

// How many walls to keep after each word. A wider search is tried only if the last one failed.
const widths = [8, 40, 200, 1000]

data Attempt { game: Game, words: List<Placement> = [] }

fn Attempt.new(site: Site) -> Attempt { Attempt { game: site.opening_game() } }

fn with_word(take attempt: Attempt, word: Placement) -> Attempt {
  attempt.game.play(:lay(word)) catch _ { panic("a word that was costed can't be laid") }
  attempt.words.push(word)
  attempt
}

fn Attempt.holds(self) -> Bool { @game.is_everyone_dry() and @game.tents_at_risk().is_empty() }

pub fn find_model(site: Site) -> List<Placement>? {
  if follow_hints(site) is some(words) { return words }
  for width in widths {
    if search(site, width) is some(words) { return words }
  }

  none
}

fn follow_hints(site: Site) -> List<Placement>? {
  var attempt = Attempt(site)
  for _ in 0..longest_model {
    attempt = with_word(attempt, try suggest(attempt.game))
    if attempt.holds() { return attempt.words }
  }

  none
}

// A beam search, which judges walls as hints do.
fn search(site: Site, width: Size) -> List<Placement>? {
  var attempts: List<Attempt> = [Attempt(site)]
  for _ in 0..longest_model {
    attempts = cheapest_after(attempts, width)
    if attempts.first_where(attempt => attempt.holds()) is some(found) { return found.words }
  }

  none
}

fn cheapest_after(attempts: [Attempt], width: Size) -> List<Attempt> {
  var options = List<(Int, Int, Placement)>()
  for at, attempt in attempts {
    for word in distinct_choices(attempt.game) {
      if cost_after(attempt.game, word) is some(cost) { options.push((cost, at, word)) }
    }
  }

  options.sort_by(((cost, _, word)) => (cost, -word.word.size))
  options.truncate(width)
  options
    .map(((_, at, word)) => with_word(attempts[at], word))
    .filter(attempt => attempt.game.is_everyone_dry())
}
