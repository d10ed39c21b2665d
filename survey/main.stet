// Prints site/src/models.txt, and names on standard error any beach that it can't chart.
import parallel
import time { Date }
import /site/src/coast { Site, sites }
import /site/src/daily
import /site/src/models { line_for }
import ./search { find_model }

const first_day = Date.of(2026, 1, 1) else panic("that's a date")
const last_day = Date.of(2028, 12, 31) else panic("that's a date")

fn main() {
  beaches: List<(Text, Site)> = sites.map(site => (site.name, site))
    + first_day.through(last_day).map(date => ("{date}", daily.site_for(date)))

  Console.print("Model nights, from survey/. Columns and rows count from 1.")
  for at, found in parallel.map(beaches, ((_, site)) => find_model(site)) {
    (name, _) = beaches[at]
    if found is some(model) {
      Console.print(line_for(name, model))
    } else {
      Log.line("{name} is stubborn")
    }
  }
}
