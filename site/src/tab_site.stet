// Which beach a tab opens on.
import ./coast { Site, sites }
import ./daily
import ./logbook { Logbook }

// Each tab keeps the name of its own beach under this key.
const storage_key = "site"

// A reload stays on its tab's beach, and a new tab starts on the one that any tab last used.
pub fn to_open(book: Logbook) -> Site {
  if Storage.get(:session, storage_key) is some(name) and site_named(name) is some(own) {
    return own
  }

  site_named(book.last_site) else sites[0]
}

pub fn remember(site: Site) {
  // If there's no room for this beach, a reload mustn't go back to the one before.
  if not Storage.set(:session, storage_key, site.name) {
    _ = Storage.set(:session, storage_key, none)
  }
}

fn site_named(name: Str) -> Site? {
  daily.site_named(name) else sites.first_where(site => site.name == name)
}
