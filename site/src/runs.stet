// The crossword rule: every run of adjacent letters, across or down, is a word.
import ./grid { Column, Grid, columns, rows }
import ./words { is_avoided, is_word }

// What a square with no letter holds.
pub const blank: u8 = ' '

// Whether `line[from..to]` is two or more letters with no gap, and no letter just beyond either
// end.
spec fn is_run(line: [u8], from: Int, to: Int) -> Bool {
  0 <= from
    and from + 2 <= to <= line.size
    and (from == 0 or line[from - 1] == blank)
    and (to == line.size or line[to] == blank)
    and every at in from..to { line[at] != blank }
}

spec fn has_only_words(line: [u8]) -> Bool {
  opaque

  every from in 0..line.size {
    every to in 0..=line.size {
      if is_run(line, from, to) { is_word(line[from..to]) }
    }
  }
}

pub spec fn is_crossword(letters: Grid<u8>) -> Bool {
  (every row in 0..rows { has_only_words(letters.cells[row]) })
    and every column in 0..columns { has_only_words(column_of(letters, column)) }
}

spec fn is_tactful_line(before: [u8], after: [u8]) -> Bool {
  opaque

  every from in 0..after.size {
    every to in 0..=after.size {
      if is_run(after, from, to) and is_avoided(after[from..to]) {
        every at in from..to { before[at] == after[at] }
      }
    }
  }
}

// Whether no run that hints avoid, across or down, has a new letter in it.
pub spec fn is_tactful_change(before: Grid<u8>, after: Grid<u8>) -> Bool {
  (every row in 0..rows { is_tactful_line(before.cells[row], after.cells[row]) })
    and every column in 0..columns {
      is_tactful_line(column_of(before, column), column_of(after, column))
    }
}

fn column_of(letters: Grid<u8>, column: Column) -> List<u8> {
  claim result.size == rows and every row in 0..rows { result[row] == letters.cells[row][column] }

  letters.cells.map(row => row[column])
}

// Finds a run that isn't a word.
pub fn find_misspelling(letters: Grid<u8>) -> Text? {
  claim (result is none) == is_crossword(letters)

  for row in 0..rows {
    if misspelling_in(letters.cells[row]) is some(run) { return run }
  }

  for column in 0..columns {
    if misspelling_in(column_of(letters, column)) is some(run) { return run }
  }

  none
}

fn misspelling_in(line: [u8]) -> Text? {
  claim (result is none) == has_only_words(line)

  for from in 0..line.size {
    invariant every start in 0..from {
      every end in 0..=line.size {
        if is_run(line, start, end) { is_word(line[start..end]) }
      }
    }

    if from > 0 and line[from - 1] != blank { continue }
    to = end_of_run(line, from)
    if to - from >= 2 and not is_word(line[from..to]) { return line[from..to].utf8_lossy() }
  }

  none
}

pub fn gains_avoided_word(before: Grid<u8>, after: Grid<u8>) -> Bool {
  claim result == not is_tactful_change(before, after)

  for row in 0..rows {
    if line_gains_avoided_word(before.cells[row], after.cells[row]) { return true }
  }

  for column in 0..columns {
    if line_gains_avoided_word(column_of(before, column), column_of(after, column)) { return true }
  }

  false
}

fn line_gains_avoided_word(before: [u8], after: [u8]) -> Bool {
  require before.size == after.size
  claim result == not is_tactful_line(before, after)

  for from in 0..after.size {
    if from > 0 and after[from - 1] != blank { continue }
    to = end_of_run(after, from)
    if to - from >= 2 and before[from..to] != after[from..to] and is_avoided(after[from..to]) {
      return true
    }
  }

  false
}

fn end_of_run(line: [u8], from: Size) -> Size {
  require from <= line.size
  claim from <= result <= line.size and (result == line.size or line[result] == blank)
  claim every at in from..result { line[at] != blank }

  var to = from
  while to < line.size and line[to] != blank { to += 1 }
  to
}
