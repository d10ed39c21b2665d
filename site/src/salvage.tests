import ./coast { Site, sites }
import ./helpers { solutions }

test "whatever the page saves is read back" (
  last_site: Text,
  diaries: Map<Text, Diary>,
  bests: Map<Text, Score>,
  stars: Map<Text, StarCount>,
  watched: Map<Text, Bool>,
) {
  book = Logbook { last_site, diaries, bests, stars, watched }
  expect read_logbook(json.encode(book)) == book
}

// Three beaches, each with a night, a score, its stars and a watched model.
fn full_logbook() -> Logbook {
  var book = Logbook { last_site: sites[1].name }
  for at, site in sites[..3] {
    book.diaries[site.name] = Diary {
      moves: [:lay(solutions[at][0]), :swap],
      hints: [solutions[at][1]],
    }

    book.bests[site.name] = Score { dry: at, words: at + 4 }
    book.stars[site.name] = min(at, 1)
    book.watched[site.name] = true
  }

  book
}

// Puts junk in place of a value. Each step of the path picks one of the members or items there.
fn damaged(node: json.Node, path: [u8], junk: Str) -> Text {
  step = path.first() else return junk
  var parts = List<Text>()
  match node.value() {
    :object(members) => {
      all = members.list()
      for at, member in all {
        is_hit = at == step % all.size
        value = if is_hit { damaged(member.value, path[1..], junk) } else { member.value.json() }
        parts.push("{json.quote(member.name)}:{value}")
      }

      "\{{parts.join(",")}}"
    }
    :list(items) => {
      all = items.list()
      for at, item in all {
        parts.push(if at == step % all.size { damaged(item, path[1..], junk) } else { item.json() })
      }

      "[{parts.join(",")}]"
    }
    else => junk
  }
}

test "junk at any depth of one night or score costs no other" (
  is_score: Bool,
  beach: u8,
  path: List<u8>,
  junk: json.Sample,
) {
  book = full_logbook()
  field: u8 = if is_score { 2 } else { 1 }
  text = damaged(json.parse(json.encode(book)).root(), [field, beach] + path, junk.tree().json())
  found = read_logbook(text) else Logbook {}
  expect found.last_site == book.last_site
  expect found.has_lost_entries == (found.diaries.size + found.bests.size < 6)
  for at, site in sites[..3] {
    is_hit = at == beach % 3
    expect found.diaries.get(site.name) == book.diaries[site.name] or (is_hit and not is_score)
    expect found.bests.get(site.name) == book.bests[site.name] or (is_hit and is_score)
  }
}

// None of this junk is a value that the page could have written, so it can all be noticed.
test "junk at any depth never costs a move, a score, a star or a mark without a warning" (
  path: [u8; 6],
) {
  set_time_limit(120s)
  book = full_logbook()
  stored = json.parse(json.encode(book))
  for depth in 1..=path.size {
    for junk in ["null", "-1", `"junk"`, "[null]", `{"junk":null}`] {
      found = read_logbook(damaged(stored.root(), path[..depth], junk)) else panic("it's all lost")
      if found.has_lost_entries { continue }
      expect (found.bests, found.stars, found.watched) == (book.bests, book.stars, book.watched)
      for site in sites[..3] {
        expect found.diary_of(site).moves == book.diary_of(site).moves or is_cut_short(found, site)
      }
    }
  }
}

fn is_cut_short(book: Logbook, site: Site) -> Bool {
  book.resume(site).diary != book.diary_of(site)
}

test "junk for one beach's stars costs no beach a star, a night or a score" (
  beach: u8,
  junk: json.Sample,
) {
  book = full_logbook()
  text = damaged(json.parse(json.encode(book)).root(), [3, beach], "[{junk.tree().json()}]")
  found = read_logbook(text) else Logbook {}
  expect found == Logbook { ..book, stars: found.stars, has_lost_entries: true }
    and found.stars.size == 2
  for site in sites {
    expect found.most_stars(site.name) == book.most_stars(site.name)
  }
}

test "junk for one beach's watched mark costs nothing else" (beach: u8, junk: json.Sample) {
  var book = full_logbook()
  text = damaged(json.parse(json.encode(book)).root(), [4, beach], "[{junk.tree().json()}]")
  book.watched.retain((name, _) => name != sites[beach % 3].name)
  expect read_logbook(text) == Logbook { ..book, has_lost_entries: true }
}

test "a score that a strict parser would refuse costs no other" {
  junk = each(
    `{"dry":1,"dry":2,"words":3}`,
    `{"dry":1e999,"words":3}`,
    `{"dry":-1,"words":99999999999999999999}`,
    `"\ud800"`,
    "{"[".repeat(20_000)}{"]".repeat(20_000)}",
  )
  text = json.encode(full_logbook()).replace(`"bests":{`, `"bests":{"Sea View":` + junk + ",")
  expect read_logbook(text) == Logbook { ..full_logbook(), has_lost_entries: true }
}

// How many nights and scores come back, and whether any are said to be lost.
fn tally(text: Str) -> (Int, Int, Bool)? {
  book = try read_logbook(text)
  (book.diaries.size, book.bests.size, book.has_lost_entries)
}

test tally {
  `{"last_site":7,"diaries":{"A":{"moves":[]}}}` => some((1, 0, false))
  `{"diaries":7,"bests":{"A":{"dry":1,"words":2}}}` => some((0, 1, true))
  `{"diaries":{"A":{"moves":[]}},"bests":[]}` => some((1, 0, true))
  `{"diaries":{"A":{"moves":[]},"B":{"moves":[]},"B":{"moves":[]}}}` => some((2, 0, true))
  `{"diaries":{"A":null}}`                    => some((0, 0, true))
  `{"diaries":{"A":{"moves":[]}},"stars":7}`  => some((1, 0, true))
  `{"diaries":7,"bests":7,"stars":{"A":3}}`   => some((0, 0, true))
  `{"diaries":7,"bests":7}`                   => none
  `{"diaries":{"A":{}`                        => none
  `[]`                                        => none

  // A night needs its moves, and a section may be absent but not null.
  `{"diaries":{"A":{},"B":{"moves":[]}}}`     => some((1, 0, true))
  `{"diaries":{"A":{"moves":null}}}`          => some((0, 0, true))
  `{"diaries":{"A":{"moves":[],"hints":null}}}` => some((1, 0, false))
  `{"diaries":null,"bests":null}`             => some((0, 0, true))
  `{"watched":null}`                          => some((0, 0, true))
  `{"last_site":7,"diaries":{},"stars":null}` => some((0, 0, true))
  `{"last_site":null}`                        => some((0, 0, false))
  `{}`                                        => some((0, 0, false))
}
