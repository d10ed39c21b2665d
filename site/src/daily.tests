import test_tabs { css }
import ./helpers { date_of, has_only_open_sea }
import ./player { open_daily }

test "each day of a year has a beach of its own, which is the same whenever it's asked for" {
  var seen = Set<List<Square>>()
  for day in 20_800..21_165 {
    beach = site_for(Date.from_day_number(day)).beach
    expect beach == site_for(Date.from_day_number(day)).beach
    expect Set.of(beach.tents).size == 4 and not beach.tents.any(tent => beach.rocks.at(tent))
    expect has_only_open_sea(beach)
    seen.add(beach.tents)
  }

  expect seen.size == 365
}

fn par_on(date: Str) -> Int? { site_for(date_of(date)).par }

test par_on {
  "2025-12-31" => none
  "2026-01-01" => some(9)
  "2027-01-04" => some(6)
  "2027-01-05" => some(11)
  "2027-01-06" => some(7)
  "2029-01-01" => none
}

expect par_on(each("2027-01-02", "2028-02-29", "2028-12-31")) is some(par) and par <= 11

test "only a charted day shows a par, and says that it can be held" with test_tabs {
  (date, is_charted) = each(("2026-01-01", true), ("2025-12-31", false))
  tab = open_daily(date)
  expect tab.is_visible("Par: 9 words") == is_charted
  expect tab.has_text(css("aside"), "Par") == is_charted
  expect tab.has_text(css("aside"), "nobody knows") != is_charted
}
