// What's kept between visits: the latest night on each beach, and the best.
import json { Json }
import ./coast { Site }
import ./game { has_stayed_dry }
import ./night { Diary, Night, replayed }

pub data Score is Json { dry: Size, words: Size }

// Sites are known by their names.
pub data Logbook is Json {
  last_site: Text = "",
  diaries: Map<Text, Diary> = Map(),
  bests: Map<Text, Score> = Map(),
}

pub fn read_logbook(text: Str) -> Logbook? { json.try_decode<Logbook>(text) }

// A dry camper counts for more than any number of words.
fn Score.beats(self, other: Score) -> Bool { (@dry, -@words) > (other.dry, -other.words) }

// One star for saving anyone, two for saving everyone, and three for doing it within par.
pub fn Score.stars(self, site: Site) -> Int {
  spec has_saved_all = @dry >= site.beach.tents.size
  claim 0 <= result <= 3 and (result >= 1) == (@dry > 0 or has_saved_all)
  claim (result >= 2) == has_saved_all
  claim (result == 3) == (has_saved_all and @words <= (site.par else @words))

  if @dry < site.beach.tents.size { return min(@dry, 1) }
  if site.par is some(par) and @words > par { 2 } else { 3 }
}

pub fn score_of(night: Night) -> Score {
  claim result.dry == night.game.beach.tents.count(tent => has_stayed_dry(night.game.floods, tent))
  claim result.words == night.game.words_laid

  Score { dry: night.game.dry_tents().size, words: night.game.words_laid }
}

spec fn is_as_good(score: Score, other: Score) -> Bool {
  score.dry > other.dry or (score.dry == other.dry and score.words <= other.words)
}

// Whether another tab has played on a beach since this one read or wrote the diary `seen`.
pub fn Logbook.has_moved_on(self, site: Site, seen: Diary) -> Bool {
  @diaries.get(site.name) is some(kept) and kept != seen
}

// Returns false if the night is out of date, and so wasn't recorded.
pub fn Logbook.save(edit self, night: Night, seen: Diary) -> Bool {
  spec here = night.site.name

  // A tab never replaces a night that it hasn't seen.
  claim result == (((old @diaries).get(here) else seen) == seen)
  claim if result { @diaries.get(here) == night.diary } else { identical(self, old self) }

  if @has_moved_on(night.site, seen) { return false }
  @record(night)
  true
}

fn Logbook.record(edit self, night: Night) {
  spec here = night.site.name
  claim @last_site == here and @diaries.get(here) == night.diary
  claim every other: Text {
    other == here
      or (@diaries.get(other) == (old @diaries).get(other)
        and @bests.get(other) == (old @bests).get(other))
  }

  // A best score never gets worse, and only a finished night can become one.
  claim if (old @bests).get(here) is some(was) {
    @bests.get(here) is some(now) and is_as_good(now, was)
  }

  claim if night.game.is_over() {
    @bests.get(here) is some(now)
      and is_as_good(now, score_of(night))
      and (now == score_of(night) or now == (old @bests).get(here))
  } else {
    @bests.get(here) == (old @bests).get(here)
  }

  name = night.site.name
  @last_site = name
  @diaries[name] = night.diary
  if not night.game.is_over() { return }

  score = score_of(night)
  edit best = @bests.get_or_insert(name, score)
  if score.beats(best) { best = score }
}

pub fn Logbook.diary_of(self, site: Site) -> Diary { @diaries.get(site.name) else Diary {} }

pub fn Logbook.resume(self, site: Site) -> Night {
  spec kept = @diaries.get(site.name) else Diary {}
  claim result.site == site and result.diary.moves.is_prefix_of(kept.moves)

  // The whole night comes back, unless one of its moves is refused.
  claim (result.diary == kept) == (replayed(site, kept.moves) is not none)

  Night(site, diary: @diary_of(site))
}
