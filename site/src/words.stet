// The letters, and the built-in list of words.

pub const longest_word = 9

// The file has one word on each line, in capitals and in alphabetical order.
const word_file: Str = embed "words.txt"

pub const all_words = word_file.lines()

// Swearing, sexual words and slurs, in each of their forms. A player may lay them, but hints don't.
const avoided_file: Str = embed "avoided.txt"

const avoided_words = Set.of(avoided_file.lines().map(word => concat([word])))

pub type Letter = u8 where 'A' <= it <= 'Z'

// Y always counts as a consonant, which makes MYTH a watertight wall.
pub fn is_vowel(letter: u8) -> Bool { letter is 'A' | 'E' | 'I' | 'O' | 'U' }

pub fn is_word(letters: [u8]) -> Bool {
  claim if result {
    any word in all_words { word.bytes == letters }
  }

  at = all_words.partition_point(word => word.bytes < letters)
  at < all_words.size and all_words[at].bytes == letters
}

pub fn is_avoided(letters: [u8]) -> Bool { avoided_words.has(letters) }

// Leaves out anything that isn't a capital letter.
pub fn letters_of(text: Str) -> List<Letter> { text.bytes.filter_map(byte => Letter.of(byte)) }

pub fn text_of(letters: [Letter]) -> Text { letters.map(letter => "{Char(letter)}").join("") }
