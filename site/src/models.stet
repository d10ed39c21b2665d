// The model nights: for each charted beach, some words that keep everyone dry.
import ./grid { square_at }
import ./wall { Placement }
import ./words { letters_of, text_of }

pub const longest_model = 9

// survey/ wrote this. Pars and stars depend on it, so a line that's there mustn't change.
const model_file: Str = embed "models.txt"

// A beach is known by its name, and a daily one by its date. Returns none if it's uncharted.
pub fn model_for(beach: Str) -> List<Placement>? {
  (_, after) = model_file.cut_text("\n{beach}: ")
  (line, _) = (try after).cut('\n')
  line.words().list().map(mark => read_word(mark) else panic("models.txt is damaged"))
}

// A word is written as 1,5>STERNS if it runs across from column 1, row 5, or with v if it runs
// down.
pub fn line_for(beach: Str, model: [Placement]) -> Text {
  "{beach}: {model.map(word => mark_for(word)).join(" ")}"
}

fn mark_for(placement: Placement) -> Text {
  arrow = if placement.direction == :across { ">" } else { "v" }
  "{placement.start.column + 1},{placement.start.row + 1}{arrow}{text_of(placement.word)}"
}

fn read_word(mark: Str) -> Placement? {
  is_across = mark.has('>')
  (column, rest) = mark.cut(',')
  (row, word) = (try rest).cut(if is_across { '>' } else { 'v' })
  Placement {
    start: try square_at((try column.to_int()) - 1, (try row.to_int()) - 1),
    direction: if is_across { :across } else { :down },
    word: letters_of(try word),
  }
}
