import site
import widgets/dialog
import widgets/toasts
import widgets/tooltips
import ./controls { Hand, Tools, WatchControls }
import ./dawn { Dawn, MorningChoices }
import ./hand
import ./input
import ./logbook
import ./menu { Menu }
import ./own_night
import ./panels { Campers, TideTable }
import ./picture { Picture }
import ./session
import ./shown
import ./tides
import ./watching
import ./wording

const config = site.Config { base: "./" }
const title = "Vowels Let the Water In"
const some_were_lost = "Some of your saved nights or scores couldn't be read. The rest are safe."

// Nothing sends the player to sleep but the action that warns them first.
claim never uses session.turn_in except [controls.turn_in]
claim never uses own_night.play except [session.play]

// Only playing replaces a saved night. Opening the page, looking at a beach or watching never does.
claim never uses logbook.Logbook.save except [
  session.play,
  session.undo,
  session.take_hint,
  session.start_over,
]

fn warning_about_save() -> Text? {
  if own_night.is_logbook_unreadable {
    return "Your saved nights and scores couldn't be read, so this is a fresh start."
  }

  var warnings = List<Text>()
  if own_night.logbook.has_lost_entries { warnings.push(some_were_lost) }
  if own_night.is_cut_short {
    warnings.push("Part of your saved night couldn't be restored. Your next move will replace it.")
  }

  if warnings.is_empty() { none } else { warnings.join(" ") }
}

fn current_remark() -> Text {
  if watching.walkthrough is some(walkthrough) { return wording.about_step(walkthrough) }
  if shown.is_dawn {
    // The page may open on a finished night, and the side panel has the verdict too.
    if own_night.logbook.has_lost_entries { return some_were_lost }
    return "Good morning. {wording.verdict(shown.game)}"
  }

  if tides.is_coming_in { return "Tide {shown.tide} is coming in…" }
  if hand.is_empty { return warning_about_save() else wording.prompt(shown.game) }

  if hand.objection is some(refusal) { return wording.about_refusal(refusal) }
  if shown.game.words_laid == 0
      and own_night.logbook.capped_opening(own_night.site) == hand.draft.word {
    return wording.about_watched_opening(hand.draft)
  }

  wording.about_good_draft(hand.draft, shown.game)
}

view Page() {
  <main
    class="dark"
    on.keydown={
      if event.target_is_self { input.press_on_beach(event) }
      input.press_anywhere(event)
    }
  >
    <header>
      <Title/>
      <p>"Consonants are sandbags. Vowels leak. Keep the campers dry until dawn."</p>
    </header>
    <div class="table">
      <Picture/>
      <p class="remark" role="status">{current_remark()}</p>
      if watching.walkthrough is some(walkthrough) {
        <WatchControls walkthrough={walkthrough}/>
      } else if shown.is_dawn {
        <MorningChoices/>
      } else {
        <Hand/>
      }
    </div>
    <aside>
      if shown.is_dawn {
        <Dawn/>
      } else {
        <TideTable/>
        if not watching.is_on { <Tools/> }
        <section>
          <div class="row">
            <h2>{own_night.site.name}</h2>
            if own_night.site.par is some(par) { <span class="end muted">"Par: {par} words"</span> }
          </div>
          <p class="muted">{own_night.site.notice}</p>
          <Campers/>
        </section>
      }
      <Menu/>
    </aside>
    <tooltips.Tooltips/>
    <toasts.ToastList/>
    <dialog.ConfirmDialog/>
  </main>
}

view Title() {
  <h1 aria-label={title}>
    for at, letter in title.bytes key at {
      <span class.vowel={"aeiouI".has(letter)}>"{Char(letter)}"</span>
    }
  </h1>
}
