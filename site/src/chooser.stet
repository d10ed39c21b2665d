// The list of beaches.
import locale
import widgets/dialog
import ./coast { Site, sites }
import ./daily
import ./panels { Stars }
import ./picture { Thumbnail }
import ./session
import ./wording

fn open_sites() -> List<Site> {
  today = locale.local_date(Clock.now()) else return sites
  sites + [daily.site_for(today)]
}

pub view Chooser(on.close) {
  var choices = open_sites()
  live other_days = session.logbook.diaries.keys()
    .filter(name => not @choices.any(site => site.name == name))
    .filter_map(name => daily.date_in(name))
    .sorted_by(date => -date.day_number())

  fn choose(site: Site) {
    session.visit(site)
    on.close()
  }

  <dialog.Dialog class="chooser" aria-label="Beaches" on.close={on.close()}>
    <header class="row">
      <h2>"Where have they pitched tonight?"</h2>
      <button class="end" on.click={on.close()}>"Close"</button>
    </header>
    <ul>
      for site in @choices key site.name {
        <li><BeachCard site={site} on.choose={choose(site)}/></li>
      }
    </ul>
    // There may be hundreds of these, so they have no pictures.
    if not @other_days.is_empty() {
      <h3>"Other days you've played"</h3>
      <div class="days">
        for date in @other_days key date.day_number() {
          <button on.click={choose(daily.site_for(date))}>"{date}"</button>
        }
      </div>
    }
  </dialog.Dialog>
}

view BeachCard(site: Site, on.choose) {
  live best = session.logbook.bests.get(site.name)

  <button
    class="plain beach-card"
    aria-current={site.name == session.site.name}
    on.click={on.choose()}
  >
    <Thumbnail beach={site.beach}/>
    <b>{site.name}</b>
    <Stars count={session.logbook.most_stars(site.name) else 0}/>
    <small class="muted">{wording.about_best(site, @best)}</small>
  </button>
}
