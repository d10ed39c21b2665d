// The daily beaches, a month at a time.
import icons { Icon }
import time { Date }
import ./almanac { can_pick, days_in, first_month, progress_on, stars_in }
import ./daily
import ./own_night
import ./panels { Stars }
import ./wording

const weekdays: [Str; _] = ["Mon", "Tue", "Wed", "Thu", "Fri", "Sat", "Sun"]

const month_names: [Str; _] = [
  "January", "February", "March", "April", "May", "June", "July", "August", "September", "October",
  "November", "December",
]

pub view Calendar(today: Date, on.pick: Date) {
  var month = today.year_month()
  live is_first = @month <= first_month
  live is_last = @month >= today.year_month()

  fn turn(months: Int) {
    @month = @month.plus_months(months) else panic("the calendar has run out of years")

    // The button is about to be disabled, and the keys mustn't fall through to the beach.
    if @is_first or @is_last { Window.focus("month") }
  }

  <section class="calendar" aria-label="Calendar">
    <header>
      <button class="icon" aria-label="Previous month" disabled={@is_first} on.click={turn(-1)}>
        <Icon name={icons.chevron_left}/>
      </button>
      <div aria-live="polite">
        <h3 id="month" tabindex="-1">"{month_names[@month.month - 1]} {@month.year}"</h3>
        <p class="muted">
          "{stars_in(@month, own_night.logbook).with_noun("star", "stars")} this month"
        </p>
      </div>
      <button class="icon" aria-label="Next month" disabled={@is_last} on.click={turn(1)}>
        <Icon name={icons.chevron_right}/>
      </button>
    </header>
    <div class="weeks">
      for name in weekdays { <small class="muted">{name}</small> }
      for date in days_in(@month) key date.day_number() {
        <Day date={date} is_open={can_pick(date, today)} on.pick={on.pick(date)}/>
      }
    </div>
  </section>
}

view Day(date: Date, is_open: Bool, on.pick) {
  live progress = progress_on(date, own_night.logbook)

  <button
    class="plain day"
    style.grid-column-start={date.day_number() - date.monday().day_number() + 1}
    aria-label={wording.about_day(date, @progress)}
    aria-current={daily.name_for(date) == own_night.site.name}
    disabled={not is_open}
    on.click={on.pick()}
  >
    <b>"{date.day}"</b>
    if @progress is :scored(stars) { <Stars count={stars}/> }
    if @progress is :begun { <span class="begun">"begun"</span> }
  </button>
}
