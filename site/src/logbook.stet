// What's kept between visits: the latest night on each beach, the best, its stars, and whether its
// model has been watched.
import json { Json }
import ./coast { Site, sites }
import ./daily
import ./game { has_stayed_dry }
import ./night { Diary, Night, replayed }
import ./words { Letter }

pub data Score is Json { dry: Size, words: Size }
pub type StarCount = Int where 0 <= it <= 3

// Sites are known by their names.
pub data Logbook {
  last_site: Text = "",
  diaries: Map<Text, Diary> = Map(),
  bests: Map<Text, Score> = Map(),

  // The most that each site has earned. An old score has none here, so ask `most_stars`.
  stars: Map<Text, StarCount> = Map(),

  // This is a Map so that a damaged entry is lost by itself, as the others are.
  watched: Map<Text, Bool> = Map(),

  // Whether the text that this was read from had an entry that couldn't be read.
  has_lost_entries: Bool = false,
}

pub Logbook is Json { skip has_lost_entries }

// A dry camper counts for more than any number of words.
fn Score.beats(self, other: Score) -> Bool { (@dry, -@words) > (other.dry, -other.words) }

// One star for saving anyone, two for saving everyone, and three for doing it within par.
pub fn Score.stars(self, site: Site) -> StarCount {
  spec has_saved_all = @dry >= site.beach.tents.size
  claim 0 <= result <= 3 and (result >= 1) == (@dry > 0 or has_saved_all)
  claim (result >= 2) == has_saved_all
  claim (result == 3) == (has_saved_all and @words <= (site.par else @words))

  if @dry < site.beach.tents.size { return min(@dry, 1) }
  if site.par is some(par) and @words > par { 2 } else { 3 }
}

// What a score was worth before stars were saved, when no daily beach had a par.
fn Score.old_stars(self, name: Str) -> StarCount {
  if sites.first_where(site => site.name == name) is some(site) { return @stars(site) }
  if @dry >= daily.tent_count { 3 } else { min(@dry, 1) }
}

// Returns none for a site that has never been scored.
pub fn Logbook.most_stars(self, name: Str) -> StarCount? {
  claim (result is none) == not (@stars.has(name) or @bests.has(name))

  if @stars.get(name) is some(count) { return count }
  @bests.get(name)?.old_stars(name)
}

spec fn keeps_every_star(now: Logbook, was: Logbook) -> Bool {
  every name: Text {
    (now.most_stars(name) else -1) >= (was.most_stars(name) else -1)
  }
}

pub fn score_of(night: Night) -> Score {
  claim result.dry == night.game.beach.tents.count(tent => has_stayed_dry(night.game.floods, tent))
  claim result.words == night.game.words_laid

  Score { dry: night.game.dry_tents().size, words: night.game.words_laid }
}

// The first word that would hold a night here to two stars, if there is one.
pub fn Logbook.capped_opening(self, site: Site) -> List<Letter>? {
  claim if @watched.get(site.name) == true and @most_stars(site.name) != 3 {
    result == site.model?.first()?.word
  } else {
    result is none
  }

  if @watched.get(site.name) != true or @most_stars(site.name) == 3 { return none }
  site.model?.first()?.word
}

// Whether a night would have had three stars, but for its first word.
pub fn Logbook.docks_a_star(self, night: Night) -> Bool {
  opening = @capped_opening(night.site) else return false
  night.diary.opens_with(opening) and score_of(night).stars(night.site) == 3
}

pub fn Logbook.stars_for(self, night: Night) -> StarCount {
  spec usual = score_of(night).stars(night.site)
  spec is_copied = @capped_opening(night.site) is some(word) and night.diary.opens_with(word)
  claim result == if is_copied { min(usual, 2) } else { usual }

  if @docks_a_star(night) { 2 } else { score_of(night).stars(night.site) }
}

spec fn is_as_good(score: Score, other: Score) -> Bool {
  score.dry > other.dry or (score.dry == other.dry and score.words <= other.words)
}

// Whether another tab has played on a beach since this one read or wrote the diary `seen`.
pub fn Logbook.has_moved_on(self, site: Site, seen: Diary) -> Bool {
  @diaries.get(site.name) is some(kept) and kept != seen
}

// Every save goes through here, and leaves the damaged entries behind.
pub fn Logbook.open_at(edit self, site: Site) {
  claim identical(self, Logbook { ..old self, last_site: site.name, has_lost_entries: false })

  @last_site = site.name
  @has_lost_entries = false
}

pub fn Logbook.mark_watched(edit self, site: Site) {
  claim @watched.get(site.name) == true and @last_site == site.name
  claim every other: Text {
    other == site.name or @watched.get(other) == (old @watched).get(other)
  }

  // Watching changes no saved night, best score or star.
  claim @diaries == old @diaries and @bests == old @bests and @stars == old @stars

  @open_at(site)
  @watched[site.name] = true
}

// Returns false if the night is out of date, and so wasn't recorded.
pub fn Logbook.save(edit self, night: Night, seen: Diary) -> Bool {
  spec here = night.site.name

  // A tab never replaces a night that it hasn't seen.
  claim result == (((old @diaries).get(here) else seen) == seen)
  claim if result { @diaries.get(here) == night.diary } else { identical(self, old self) }

  // No beach's stars ever go down, and no move or fresh start forgets what has been watched.
  claim keeps_every_star(self, old self) and @watched == old @watched

  if @has_moved_on(night.site, seen) { return false }
  @record(night)
  true
}

fn Logbook.record(edit self, night: Night) {
  spec here = night.site.name
  claim @last_site == here and @diaries.get(here) == night.diary
  claim every other: Text {
    other == here
      or (@diaries.get(other) == (old @diaries).get(other)
        and @bests.get(other) == (old @bests).get(other)
        and @stars.get(other) == (old @stars).get(other))
  }

  // A best score never gets worse, and only a finished night can become one.
  claim if (old @bests).get(here) is some(was) {
    @bests.get(here) is some(now) and is_as_good(now, was)
  }

  claim if night.game.is_over() {
    @bests.get(here) is some(now)
      and is_as_good(now, score_of(night))
      and (now == score_of(night) or now == (old @bests).get(here))
  } else {
    @bests.get(here) == (old @bests).get(here)
  }

  // A beach has the stars that it had, or this night's if they're more.
  spec had = (old self).most_stars(here)
  claim if night.game.is_over() {
    @most_stars(here) == max(had else 0, (old self).stars_for(night))
  } else {
    @most_stars(here) == had
  }

  // Dawn asks afterward, and gets the answer that was recorded.
  claim @stars_for(night) == (old self).stars_for(night)

  name = night.site.name
  @open_at(night.site)
  @diaries[name] = night.diary
  if not night.game.is_over() { return }

  // The stars come first, or a first score would be taken for an old one.
  @stars[name] = max(@most_stars(name) else 0, @stars_for(night))
  score = score_of(night)
  edit best = @bests.get_or_insert(name, score)
  if score.beats(best) { best = score }
}

pub fn Logbook.diary_of(self, site: Site) -> Diary { @diaries.get(site.name) else Diary {} }

pub fn Logbook.resume(self, site: Site) -> Night {
  spec kept = @diaries.get(site.name) else Diary {}
  claim result.site == site and result.diary.moves.is_prefix_of(kept.moves)

  // The whole night comes back, unless one of its moves is refused.
  claim (result.diary == kept) == (replayed(site, kept.moves) is not none)

  Night(site, diary: @diary_of(site))
}
