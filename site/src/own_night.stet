// The player's own night, and the logbook that it's saved in, which every tab shares.
import storage
import widgets/toasts
import ./coast { Site }
import ./game { Move }
import ./logbook { Logbook }
import ./night { Night }
import ./salvage { read_logbook }
import ./tab_site
import ./tides
import ./wall { Placement }
import ./wording { SaveWarning }

live slot =
  storage.slot("logbook", Logbook {}, from_text: read_logbook, on.outside_change: catch_up())

pub live logbook = @slot.value

pub var night = @logbook.resume(tab_site.to_open(@logbook))
pub live site = @night.site

// This beach's saved diary, as this tab last read or wrote it.
var saved_diary = @logbook.diary_of(@site)

// Each change to the night is saved at once. So the two differ only if a saved move was refused as
// the night was replayed, and the night stopped there.
live is_cut_short = @night.diary != @saved_diary

pub fn warnings() -> List<SaveWarning> {
  if @slot.is_unreadable { return [:unreadable] }
  var losses = List<SaveWarning>()
  if @logbook.has_lost_entries { losses.push(:lost_entries) }
  if @is_cut_short { losses.push(:cut_short) }
  losses
}

task remember_site {
  restart on @site.name

  tab_site.remember(@site)
}

// These four change the night, and their caller then has to `save`.

// Returns false if the move is refused.
pub fn play(move: Move) -> Bool {
  already_in = @night.game.floods.size
  @night.play(move) catch _ { return false }
  tides.bring_in(@night.game, already_in)
  true
}

pub fn undo() -> Placement? { @night.undo() }

pub fn take_hint() -> Placement? { @night.take_hint() }

pub fn start_over() { replace_night(Night(@site)) }

// If another tab has played here meanwhile, its night is kept, and takes this one's place.
pub fn save() {
  (latest, seen) = (@night, @saved_diary)
  if @slot.change(book => book.save(latest, seen)) {
    @saved_diary = latest.diary
  } else {
    catch_up()
    toasts.show(wording.another_tab_played)
  }
}

// Saves that this is the beach which was last used.
pub fn mark_visited() {
  here = @site
  @slot.change(book => book.open_and_forget_damage(here))
}

pub fn mark_model_watched() {
  here = @site
  @slot.change(book => book.mark_watched(here))
}

pub fn load_saved_night(site: Site) {
  @saved_diary = @logbook.diary_of(site)
  replace_night(@logbook.resume(site))
}

// Takes up whatever another tab has played on this beach.
fn catch_up() {
  if @logbook.has_moved_on(@site, @saved_diary) { load_saved_night(@site) }
}

// Only a move that's made in this tab has its tide shown coming in.
fn replace_night(take night: Night) {
  @night = night
  tides.skip()
}
