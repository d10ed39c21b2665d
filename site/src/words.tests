expect is_word("TIDE") and is_word("AD") and is_word("ZYGOTES")
expect not is_word("") and not is_word("A") and not is_word("TID") and not is_word("ZZZ")

// An abbreviation with no vowel would be a free wall.
expect not is_word("MPH") and not is_word("BLVD")

expect "ABCDEFGHIJKLMNOPQRSTUVWXYZ".bytes.filter(is_vowel) == "AEIOU".bytes

test "the list is in order, and every word in it is found" {
  for at, word in all_words {
    expect 2 <= word.size <= longest_word and word.bytes.all(letter => letter is 'A'..='Z')
    expect at == 0 or all_words[at - 1] < word
    expect is_word(word)
  }
}
