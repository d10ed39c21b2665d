// The list of beaches.
import locale
import widgets/dialog
import ./almanac
import ./calendar { Calendar }
import ./coast { Site, sites }
import ./daily
import ./own_night
import ./panels { Stars }
import ./picture { Thumbnail }
import ./session
import ./wording

pub view Chooser(on.close) {
  var today = locale.local_date(Clock.now())
  live choices = if @today is some(date) { sites + [daily.site_for(date)] } else { sites }
  live other_days = almanac.other_days(own_night.logbook, @today)

  fn choose(site: Site) {
    session.visit(site)
    on.close()
  }

  <dialog.Dialog class="chooser" aria-label="Beaches" on.close={on.close()}>
    <header class="row">
      <h2>"Where have they pitched tonight?"</h2>
      <button class="end" on.click={on.close()}>"Close"</button>
    </header>
    <ul>
      for site in @choices key site.name {
        <li><BeachCard site={site} on.choose={choose(site)}/></li>
      }
    </ul>
    if @today is some(today) and today.year_month() >= almanac.first_month {
      <Calendar today={today} on.pick={choose(daily.site_for(value))}/>
    }
    if not @other_days.is_empty() {
      <h3>"Other days you've played"</h3>
      <div class="days">
        for date in @other_days key date.day_number() {
          <button on.click={choose(daily.site_for(date))}>"{date}"</button>
        }
      </div>
    }
  </dialog.Dialog>
}

view BeachCard(site: Site, on.choose) {
  live best = own_night.logbook.bests.get(site.name)

  <button
    class="plain beach-card"
    aria-current={site.name == own_night.site.name}
    on.click={on.choose()}
  >
    <Thumbnail beach={site.beach}/>
    <b>{site.name}</b>
    <Stars count={own_night.logbook.most_stars(site.name) else 0}/>
    <small class="muted">{wording.about_best(site, @best)}</small>
  </button>
}
