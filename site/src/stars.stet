// How many stars a night earns, and how many a site has.
part of logbook

// One star for saving anyone, two for saving everyone, and three for doing it within par.
pub fn Score.stars(self, site: Site) -> StarCount {
  spec has_saved_all = @dry >= site.beach.tents.size
  claim 0 <= result <= 3 and (result >= 1) == (@dry > 0 or has_saved_all)
  claim (result >= 2) == has_saved_all
  claim (result == 3) == (has_saved_all and @words <= (site.par else @words))

  if @dry < site.beach.tents.size { return min(@dry, 1) }
  if site.par is some(par) and @words > par { 2 } else { 3 }
}

// What a score was worth before stars were saved, when no daily beach had a par.
fn Score.old_stars(self, name: Str) -> StarCount {
  if sites.first_where(site => site.name == name) is some(site) { return @stars(site) }
  if @dry >= daily.tent_count { 3 } else { min(@dry, 1) }
}

// Returns none for a site that has never been scored.
pub fn Logbook.most_stars(self, name: Str) -> StarCount? {
  claim (result is none) == not (@stars.has(name) or @bests.has(name))

  if @stars.get(name) is some(count) { return count }
  @bests.get(name)?.old_stars(name)
}

spec fn keeps_every_star(now: Logbook, was: Logbook) -> Bool {
  every name: Text {
    (now.most_stars(name) else -1) >= (was.most_stars(name) else -1)
  }
}

// The first word that would hold a night here to two stars, if there is one.
pub fn Logbook.capped_opening(self, site: Site) -> List<Letter>? {
  claim if @watched.get(site.name) == true and @most_stars(site.name) != 3 {
    result == site.model?.first()?.word
  } else {
    result is none
  }

  if @watched.get(site.name) != true or @most_stars(site.name) == 3 { return none }
  site.model?.first()?.word
}

// Whether a night would have had three stars, but for its first word.
pub fn Logbook.docks_a_star(self, night: Night) -> Bool {
  opening = @capped_opening(night.site) else return false
  night.diary.opens_with(opening) and score_of(night).stars(night.site) == 3
}

pub fn Logbook.stars_for(self, night: Night) -> StarCount {
  spec usual = score_of(night).stars(night.site)
  spec is_copied = @capped_opening(night.site) is some(word) and night.diary.opens_with(word)
  claim result == if is_copied { min(usual, 2) } else { usual }

  if @docks_a_star(night) { 2 } else { score_of(night).stars(night.site) }
}
