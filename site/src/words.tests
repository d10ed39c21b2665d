import test_tabs
import ./helpers { across }
import ./player { draft, open_daily, open_game, remark }

expect is_word("TIDE") and is_word("AD") and is_word("ZYGOTES")
expect not is_word("") and not is_word("A") and not is_word("TID") and not is_word("ZZZ")

// An abbreviation with no vowel would be a free wall.
expect not is_word("MPH") and not is_word("BLVD")

expect "ABCDEFGHIJKLMNOPQRSTUVWXYZ".bytes.filter(is_vowel) == "AEIOU".bytes

test "the list is in order, and every word in it is found" {
  for at, word in all_words {
    expect 2 <= word.size <= longest_word and word.bytes.all(letter => letter is 'A'..='Z')
    expect at == 0 or all_words[at - 1] < word
    expect is_word(word)
  }
}

// No rule tells a name from a word. These are the entries that the list's source dictionary spells
// only with capitals, and then the abbreviations that it spells without them.
test "the list has none of the names and abbreviations that a search found" {
  capitalized = """
    ANSIS ASCIIS ASTROTURF BBSES COBOLS DECED DEGENERES DICAPRIO DIMAGGIO DUPONT EMUSIC ERVIN EULAS
    EVERREADY FEDEX GITHUB GNUPG ICBMS MACARTHUR MACBRIDE MACDONALD MACLEISH MEGOS MIG MYSPACE
    NEWSES NODOZ NYQUIL OFFICEMAX OKED OKING PARCS PAYPAL PMING POWERPC RAYBAN SOSES TELNETTED TEXES
    VAXES WIFI XEMACS YOUTUBE
    """
  shortened = """
    ABBREV ABBREVS CHEM DDING DIST EMFS EQUIV FTPERS FTPING HIST IBID IMPERF INCED INCING IOCTL
    SPECIF STDIO SUPPL TRANSL TREAS VARS VIZ XREFS XTERM
    """
  expect all_words.filter(word => word.starts_with("MC")) == []
  expect "{capitalized} {shortened}".words().list().filter(word => is_word(word)) == []
}

test "a word with two everyday spellings has both" {
  pairs = """
    BURNED/BURNT DREAMED/DREAMT LEANED/LEANT LEAPED/LEAPT LEARNED/LEARNT SMELLED/SMELT
    SPELLED/SPELT SPILLED/SPILT SPOILED/SPOILT DOUGHNUT/DONUT DOUGHNUTS/DONUTS
    """
  expect pairs.replace("/", " ").words().list().filter(word => not is_word(word)) == []
}

test "the page refuses a surname and an abbreviation" with test_tabs {
  (date, word) = each(("2027-11-19", across(1, 5, "MCCOY")), ("2027-02-26", across(2, 3, "TRANSL")))
  tab = open_daily(date)
  draft(tab, word)
  expect remark(tab) == "{text_of(word.word)} isn't in the word list."
}

test "Bucket Cove's first rack can lay LEARNT" with test_tabs {
  tab = open_game()
  draft(tab, across(4, 8, "LEARNT"))
  expect remark(tab) == "LEARNT fits."
}

test "hints avoid the words that were reported, and not those that merely contain one" {
  reported = """
    FAGGED DAMN DAMNS FRIG ORGY ORGIES ORGASM HORNY EROTIC SMUTTY SCROTA SPERMS MOLEST CRAPPY FART
    CRETIN GIMPS
    """
  for word in reported.words() { expect is_avoided(word) }
  for word in "FRIGATE FARTHER SCRAP CLASS BUTTER TIDE".words() { expect not is_avoided(word) }
}

test "each avoided word can still be laid, and its other forms are avoided too" {
  var lookalikes = Set<Text>()
  for word in avoided_file.lines() {
    expect is_word(word) and is_avoided(word)
    (most, last) = (word[..word.size - 1], word[word.size - 1..])
    changed = if last == "E" { "{most}" } else if last == "Y" { "{most}I" } else { "{word}{last}" }
    for ending in ["S", "ES", "ED", "ING", "ER", "EST", "LY", "NESS"] {
      for form in ["{word}{ending}", "{changed}{ending}"] {
        if is_word(form) and not is_avoided(form) { lookalikes.add(form) }
      }
    }
  }

  innocent = """
    ASSESS ASSESSES ASSESSED ASSESSING BUSTIERS BUTCHER BUTTES BUTTER CRAPES GITES LUSTER NOBLY PEER
    PIMPLY POUFFES PRATES PRATED PRATING PRATER PRICKLY PSYCHOSES TWINKLY
    """
  expect lookalikes.into_list().join(" ") == innocent.replace("\n", " ")
}
