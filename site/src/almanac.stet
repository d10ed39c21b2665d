// Which days the calendar opens, and what it says of each.
import time { Date, YearMonth }
import ./daily { date_in, name_for }
import ./logbook { Logbook, StarCount }
import ./night { Diary }

pub const first_month = YearMonth { year: 2026, month: 1 }

pub type Progress = untouched | begun | scored(stars: StarCount)

pub fn can_pick(date: Date, today: Date) -> Bool {
  claim result == (date.year >= 2026 and date <= today)

  date.year_month() >= first_month and date <= today
}

pub fn days_in(month: YearMonth) -> List<Date> { month.first_day().through(month.last_day()) }

pub fn progress_on(date: Date, book: Logbook) -> Progress {
  spec name = name_for(date)
  claim if book.most_stars(name) is some(stars) {
    result == :scored(stars)
  } else {
    result is not :scored(_)
  }

  if book.most_stars(name_for(date)) is some(stars) { return :scored(stars) }
  if book.diaries.get(name_for(date)) is some(diary) and diary != Diary {} {
    :begun
  } else {
    :untouched
  }
}

pub fn stars_in(month: YearMonth, book: Logbook) -> Int {
  days_in(month).sum(date => Int(book.most_stars(name_for(date)) else 0))
}

// The days that have a night or a score, but can't be picked. The latest comes first.
pub fn other_days(book: Logbook, today: Date?) -> List<Date> {
  names = book.diaries.keys() + book.bests.keys() + book.stars.keys()
  var days = Set.of(names.filter_map(name => date_in(name))).into_list()

  // Today has a card of its own, even if the clock says that it's before the calendar begins.
  if today is some(latest) {
    days.retain(date => date != latest and not can_pick(date, latest))
  }

  days.sorted_by(date => -date.day_number())
}
