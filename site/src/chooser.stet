// The list of beaches.
import locale
import widgets/dialog
import ./coast { Site, sites }
import ./daily
import ./panels { Stars }
import ./picture { Thumbnail }
import ./session
import ./wording

fn open_sites() -> List<Site> {
  today = locale.local_date(Clock.now()) else return sites
  sites + [daily.site_for(today)]
}

pub view Chooser(on.close) {
  var choices = open_sites()

  <dialog.Dialog class="chooser" aria-label="Beaches" on.close={on.close()}>
    <header class="row">
      <h2>"Where have they pitched tonight?"</h2>
      <button class="end" on.click={on.close()}>"Close"</button>
    </header>
    <ul>
      for site in @choices key site.name {
        <li>
          <BeachCard
            site={site}
            on.choose={
              session.visit(site)
              on.close()
            }
          />
        </li>
      }
    </ul>
  </dialog.Dialog>
}

view BeachCard(site: Site, on.choose) {
  live best = session.logbook.bests.get(site.name)

  <button
    class="plain beach-card"
    aria-current={site.name == session.site.name}
    on.click={on.choose()}
  >
    <Thumbnail beach={site.beach}/>
    <b>{site.name}</b>
    <Stars count={@best?.stars(site) else 0}/>
    <small class="muted">{wording.about_best(site, @best)}</small>
  </button>
}
