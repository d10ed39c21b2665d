// What the morning brings.
import widgets/toasts
import ./campers { camper_in }
import ./coast { site_after }
import ./hand
import ./own_night
import ./panels { Stars }
import ./postcard { postcard }
import ./session
import ./shown
import ./watching
import ./wording

pub view Dawn() {
  <section class="dawn" aria-label="Dawn">
    <small>"Dawn at {own_night.site.name}"</small>
    <h2>{wording.verdict(shown.game)}</h2>
    if watching.is_on {
      <p>{wording.tally_of_model(shown.game.words_laid)}</p>
    } else {
      <div class="award"><Stars count={own_night.logbook.stars_for(own_night.night)}/></div>
      <p>{wording.tally(shown.game.words_laid, own_night.site.par)}</p>
      if own_night.logbook.docks_a_star(own_night.night) { <p>{wording.star_was_docked}</p> }
    }
    <ul>
      for number, tent in shown.game.beach.tents key number {
        camper = camper_in(number)
        fate = hand.outlook.fate_of(tent)
        <li style.border-color={camper.color}>
          <b class.soaked={fate is not :safe}>{wording.how_they_slept(camper.called, fate)}</b>
          <span>
            {if fate is :safe { camper.if_dry } else { camper.if_soaked }}
          </span>
        </li>
      }
    </ul>
  </section>
}

action copy_postcard() {
  skip if running

  if await Clipboard.write(postcard(own_night.night)) {
    toasts.show(wording.postcard_copied, kind: :success)
  } else {
    toasts.show(wording.postcard_not_copied, kind: :error)
  }
}

// These take the rack's place.
pub view MorningChoices() {
  live is_all_dry = shown.game.is_everyone_dry()

  <div class="choices">
    <button class.primary={not @is_all_dry} on.click={session.start_over()}>"Try again"</button>
    <button on.click={copy_postcard()}>"Copy a postcard"</button>
    if own_night.site.model is not none {
      <button on.click={session.show_model()}>"Show a wall that holds"</button>
    }
    if site_after(own_night.site) is some(next) {
      <button class.primary={@is_all_dry} on.click={session.visit(next)}>
        "On to {next.name}"
      </button>
    }
  </div>
}
