// What's kept between visits: the latest night on each beach, the best, its stars, and whether its
// model has been watched. salvage.stet reads it back.
import json { Json }
import ./coast { Site, sites }
import ./daily
import ./game { has_stayed_dry }
import ./night { Diary, Night, replayed }
import ./words { Letter }

part stars

pub data Score is Json { dry: Size, words: Size }
pub type StarCount = Int where 0 <= it <= 3

// Sites are known by their names.
pub data Logbook {
  last_site: Text = "",
  diaries: Map<Text, Diary> = Map(),
  bests: Map<Text, Score> = Map(),

  // The most that each site has earned. An old score has none here, so ask `most_stars`.
  stars: Map<Text, StarCount> = Map(),

  // This is a Map so that a damaged entry is lost by itself, as the others are.
  watched: Map<Text, Bool> = Map(),

  // Whether the text that this was read from had an entry that couldn't be read.
  has_lost_entries: Bool = false,
}

pub Logbook is Json { skip has_lost_entries }

// A dry camper counts for more than any number of words.
fn Score.beats(self, other: Score) -> Bool { (@dry, -@words) > (other.dry, -other.words) }

pub fn score_of(night: Night) -> Score {
  claim result.dry == night.game.beach.tents.count(tent => has_stayed_dry(night.game.floods, tent))
  claim result.words == night.game.words_laid

  Score { dry: night.game.dry_tents().size, words: night.game.words_laid }
}

spec fn is_as_good(score: Score, other: Score) -> Bool {
  score.dry > other.dry or (score.dry == other.dry and score.words <= other.words)
}

// Whether another tab has played on a beach since this one read or wrote the diary `seen`.
pub fn Logbook.has_moved_on(self, site: Site, seen: Diary) -> Bool {
  @diaries.get(site.name) is some(kept) and kept != seen
}

// Every write to storage goes through here. It leaves the damaged entries behind, so there's
// nothing more to warn of.
pub fn Logbook.open_and_forget_damage(edit self, site: Site) {
  claim identical(self, Logbook { ..old self, last_site: site.name, has_lost_entries: false })

  @last_site = site.name
  @has_lost_entries = false
}

pub fn Logbook.mark_watched(edit self, site: Site) {
  claim @watched.get(site.name) == true and @last_site == site.name
  claim every other: Text {
    other == site.name or @watched.get(other) == (old @watched).get(other)
  }

  // Watching changes no saved night, best score or star.
  claim @diaries == old @diaries and @bests == old @bests and @stars == old @stars

  @open_and_forget_damage(site)
  @watched[site.name] = true
}

// Returns false if the night is out of date, and so wasn't recorded.
pub fn Logbook.save(edit self, night: Night, seen: Diary) -> Bool {
  spec here = night.site.name

  // A tab never replaces a night that it hasn't seen.
  claim result == (((old @diaries).get(here) else seen) == seen)
  claim if result { @diaries.get(here) == night.diary } else { identical(self, old self) }

  // No beach's stars ever go down, and no move or fresh start forgets what has been watched.
  claim keeps_every_star(self, old self) and @watched == old @watched

  if @has_moved_on(night.site, seen) { return false }
  @record(night)
  true
}

fn Logbook.record(edit self, night: Night) {
  spec here = night.site.name
  claim @last_site == here and @diaries.get(here) == night.diary
  claim every other: Text {
    other == here
      or (@diaries.get(other) == (old @diaries).get(other)
        and @bests.get(other) == (old @bests).get(other)
        and @stars.get(other) == (old @stars).get(other))
  }

  // A best score never gets worse, and only a finished night can become one.
  claim if (old @bests).get(here) is some(was) {
    @bests.get(here) is some(now) and is_as_good(now, was)
  }

  claim if night.game.is_over() {
    @bests.get(here) is some(now)
      and is_as_good(now, score_of(night))
      and (now == score_of(night) or now == (old @bests).get(here))
  } else {
    @bests.get(here) == (old @bests).get(here)
  }

  // A beach has the stars that it had, or this night's if they're more.
  spec had = (old self).most_stars(here)
  claim if night.game.is_over() {
    @most_stars(here) == max(had else 0, (old self).stars_for(night))
  } else {
    @most_stars(here) == had
  }

  // Dawn asks afterward, and gets the answer that was recorded.
  claim @stars_for(night) == (old self).stars_for(night)

  name = night.site.name
  @open_and_forget_damage(night.site)
  @diaries[name] = night.diary
  if not night.game.is_over() { return }

  // The stars come first, or a first score would be taken for an old one.
  @stars[name] = max(@most_stars(name) else 0, @stars_for(night))
  score = score_of(night)
  edit best = @bests.get_or_insert(name, score)
  if score.beats(best) { best = score }
}

pub fn Logbook.diary_of(self, site: Site) -> Diary { @diaries.get(site.name) else Diary {} }

pub fn Logbook.resume(self, site: Site) -> Night {
  spec kept = @diaries.get(site.name) else Diary {}
  claim result.site == site and result.diary.moves.is_prefix_of(kept.moves)

  // The whole night comes back, unless one of its moves is refused.
  claim (result.diary == kept) == (replayed(site, kept.moves) is not none)

  Night(site, diary: @diary_of(site))
}
