import ./helpers { date_of, four_words }
import ./logbook { Score }

fn sample_book() -> Logbook {
  var book = Logbook {}
  for date in ["2025-06-01", "2025-12-31", "2026-01-01", "2027-01-05", "2027-01-31", "2027-03-02"] {
    book.diaries["Daily Sands, {date}"] = Diary { moves: [:swap] }
  }

  book.diaries["Daily Sands, 2027-01-06"] = Diary {}
  book.diaries["Daily Sands, 2027-01-07"] = Diary { hints: four_words[..1] }
  for (date, dry) in [
    ("2025-01-01", 4), ("2025-12-31", 2), ("2026-12-31", 4), ("2027-01-01", 4), ("2027-01-08", 0),
    ("2027-01-31", 4), ("2027-02-01", 1),
  ] {
    book.bests["Daily Sands, {date}"] = Score { dry, words: 12 }
  }

  book.stars["Daily Sands, 2027-01-31"] = 2
  book.bests["Bucket Cove"] = Score { dry: 3, words: 4 }
  book
}

fn progress(date: Str) -> Progress { progress_on(date_of(date), sample_book()) }

test progress {
  "2027-01-01" => :scored(3)
  "2027-01-02" => :untouched
  "2027-01-05" => :begun
  "2027-01-06" => :untouched
  "2027-01-07" => :begun
  "2027-01-08" => :scored(0)
  "2027-01-31" => :scored(2)
}

test "a month totals its own days, from the first to the last" {
  expect [1, 2, 3].map(month => stars_in(YearMonth { year: 2027, month }, sample_book()))
    == [5, 1, 0]
}

expect days_in(YearMonth { year: 2028, month: 2 }).size == 29

fn others_on(today: Str) -> Text {
  other_days(sample_book(), date_of(today)).map(date => "{date}").join(" ")
}

test others_on {
  "2027-03-01" => "2027-03-02 2025-12-31 2025-06-01 2025-01-01"
  "2027-03-02" => "2025-12-31 2025-06-01 2025-01-01"
}

test "with no calendar to show, every day that was played is listed, but for today" {
  expect other_days(sample_book(), none).size == 13
  expect other_days(sample_book(), date_of("2025-06-01")).size == 12
}
