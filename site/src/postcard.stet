// A finished night as text to send to a friend. It shows the wall, but gives away none of its
// words.
import ./beach { last_tide }
import ./flood { Flood }
import ./game { Game }
import ./grid { Square, all_squares, columns }
import ./night { Night }
import ./wording
import ./words { is_vowel }

pub fn postcard(night: Night) -> Text {
  game = night.game
  flood = game.forecast(last_tide)
  var text = "Vowels Let the Water In: {night.site.name}\n"
  text.add("{wording.verdict(game)} {game.words_laid.with_noun("word", "words")}, ")
  text.add("{night.diary.hints.size.with_noun("hint", "hints")}.")
  for row in all_squares.chunks(columns) {
    text.add("\n" + row.map(square => symbol_for(square, game, flood)).join(""))
  }

  text
}

fn symbol_for(square: Square, game: Game, flood: Flood) -> Text {
  if game.wall.letter_at(square) is some(letter) {
    return if is_vowel(letter) { "🧽" } else { "🟫" }
  }

  if game.dry_tents().has(square) { return "⛺" }
  if game.beach.tents.has(square) { return "🏊" }
  if game.beach.rocks.at(square) { return "⬛" }
  if flood.is_wet(square) { "🟦" } else { "🟨" }
}
