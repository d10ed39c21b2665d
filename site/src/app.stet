import site
import widgets/dialog
import widgets/toasts
import widgets/tooltips
import ./controls { Hand, Tools, WatchControls }
import ./dawn { Dawn, MorningChoices }
import ./input
import ./logbook
import ./menu { Menu }
import ./own_night
import ./panels { Campers, TideTable }
import ./picture { Picture }
import ./questions
import ./remark { Remark }
import ./session
import ./shown
import ./watching

const config = site.Config { base: "./" }
const title = "Vowels Let the Water In"

// Nothing sends the player to sleep but the action that warns them first.
claim never uses session.turn_in except [questions.turn_in]
claim never uses own_night.play except [session.play]

// Only playing replaces a saved night. Opening the page, looking at a beach or watching never does.
claim never uses logbook.Logbook.save except [
  session.play,
  session.undo,
  session.take_hint,
  session.start_over,
]

view Page() {
  <main
    class="dark"
    on.keydown={
      if event.target_is_self { input.press_on_beach(event) }
      input.press_anywhere(event)
    }
  >
    <header>
      <Title/>
      <p>"Consonants are sandbags. Vowels leak. Keep the campers dry until dawn."</p>
    </header>
    <div class="table">
      <Picture/>
      <Remark/>
      if watching.walkthrough is some(walkthrough) {
        <WatchControls walkthrough={walkthrough}/>
      } else if shown.is_dawn {
        <MorningChoices/>
      } else {
        <Hand/>
      }
    </div>
    <aside>
      if shown.is_dawn {
        <Dawn/>
      } else {
        <TideTable/>
        if not watching.is_on { <Tools/> }
        <section>
          <div class="row">
            <h2>{own_night.site.name}</h2>
            if own_night.site.par is some(par) { <span class="end muted">"Par: {par} words"</span> }
          </div>
          <p class="muted">{own_night.site.notice}</p>
          <Campers/>
        </section>
      }
      <Menu/>
    </aside>
    <tooltips.Tooltips/>
    <toasts.ToastList/>
    <dialog.ConfirmDialog/>
  </main>
}

view Title() {
  <h1 aria-label={title}>
    for at, letter in title.bytes key at {
      <span class.vowel={"aeiouI".has(letter)}>"{Char(letter)}"</span>
    }
  </h1>
}
