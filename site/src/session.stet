// The game that's being played or watched, and the word that's being spelled.
import storage
import widgets/toasts
import ./beach { Tide, last_tide }
import ./coast { Site }
import ./daily
import ./game { Move, Refusal }
import ./grid { Direction, Square }
import ./logbook { Logbook }
import ./night { Night }
import ./outlook { Outlook }
import ./salvage { read_logbook }
import ./sound
import ./tab_site
import ./tides
import ./walkthrough { Walkthrough, walkthrough_of }
import ./words { Letter }
import ./draft as drafting

live saved =
  storage.slot("logbook", Logbook {}, from_text: read_logbook, on.outside_change: catch_up())

pub live logbook = @saved.value
pub live is_logbook_unreadable = @saved.is_unreadable

pub var night = @logbook.resume(tab_site.to_open(@logbook))

// This beach's saved diary, as this tab last read or wrote it.
var diary_seen = @logbook.diary_of(@night.site)

pub var draft = drafting.fresh(@night.game)
var tide_picked: Tide = 1

// While a model is watched, the page shows its game in place of the player's own night.
pub var watching: Walkthrough? = none

pub live is_watching = @watching is not none
pub live site = @night.site
pub live game = @watching?.game() else @night.game
live tides_seen = @game.floods.size - tides.waiting.size
pub live is_cut_short = @night.diary != @diary_seen
pub live objection = @game.objection_to(@draft)
pub live is_dawn = @tides_seen == last_tide
pub live has_preview = not tides.is_coming_in and not @is_dawn
pub live can_play = @has_preview and not @is_watching

// The picked letter, while the spade is free to be used on it.
pub live letter_to_dig = if @can_play and @draft.word.is_empty() and @game.digs_left > 0 {
  @game.wall.letter_at(@draft.start)
} else {
  none
}

pub live outlook = Outlook(@game, @draft, @tides_seen)

// The next tide, unless the player is looking further ahead.
pub live tide_shown: Tide = if @has_preview {
  max(@tide_picked, @tides_seen + 1)
} else {
  min(@tides_seen + 1, last_tide)
}

task remember_site {
  restart on @site.name

  tab_site.remember(@site)
}

pub fn look_at(tide: Tide) { @tide_picked = tide }

pub fn type_letter(letter: Letter) { drafting.type_letter(edit @draft, @game.wall, letter) }

pub fn add_tile(letter: Letter) { drafting.add_tile(edit @draft, @game.wall, letter) }

pub fn erase_letter() { drafting.erase(edit @draft, @game.wall) }

pub fn clear_draft() { @draft.word.clear() }

pub fn turn_draft() { @draft.direction = @draft.direction.turned() }

pub fn move_draft(start: Square) { @draft.start = start }

pub fn nudge_draft(direction: Direction, steps: Int) {
  drafting.nudge(edit @draft, direction, steps)
}

pub fn lay_word() {
  if @objection is none { sound.word(@draft.word) }
  play(:lay(@draft))
}

pub fn undo() {
  @draft = @night.undo() else return
  save()
}

// Returns false if there's no word to suggest.
pub fn take_hint() -> Bool {
  @draft = @night.take_hint() else return false
  save()
  true
}

pub fn swap() { play(:swap) }

// Returns the reason if the picked letter has to stay.
pub fn dig() -> Refusal? {
  if @game.objection_to_digging(@draft.start) is some(refusal) { return refusal }
  play(:dig(@draft.start))
  none
}

pub fn turn_in() { play(:turn_in) }

pub fn visit(site: Site) {
  @diary_seen = @logbook.diary_of(site)
  begin(@logbook.resume(site))
  @saved.change(book => book.open_and_forget_damage(site))
}

pub fn start_over() {
  begin(Night(@site))
  save()
}

pub fn watch() {
  if not @night.game.is_over() { return }
  here = @site
  model = walkthrough_of(here) else return
  @saved.change(book => book.mark_watched(here))
  switch_to(model)
}

pub fn watch_next() {
  if edit @watching is some(shown) { shown.go_on() }
}

pub fn watch_previous() {
  if edit @watching is some(shown) { shown.go_back() }
}

pub fn stop_watching() { switch_to(none) }

fn begin(take night: Night) {
  show(night)
  switch_to(none)
}

// Shows a model, or else the player's own night, with nothing in hand.
fn switch_to(take model: Walkthrough?) {
  @watching = model
  @draft = drafting.fresh(@game)
  @tide_picked = 1
}

fn show(take night: Night) {
  @night = night
  tides.skip()
}

// Takes up whatever another tab has played on this beach.
fn catch_up() {
  if not @logbook.has_moved_on(@site, @diary_seen) { return }
  @diary_seen = @logbook.diary_of(@site)
  show(@logbook.resume(@site))
}

fn play(move: Move) {
  already_in = @night.game.floods.size

  // The page is already showing why a move would be refused.
  @night.play(move) catch _ { return }
  tides.bring_in(@night.game, already_in)
  @draft = drafting.fresh(@game)
  save()
}

fn save() {
  (latest, seen) = (@night, @diary_seen)
  if @saved.change(book => book.save(latest, seen)) {
    @diary_seen = latest.diary
  } else {
    catch_up()
    toasts.show("Another tab has played on this beach, so here's how it stands now.")
  }
}
