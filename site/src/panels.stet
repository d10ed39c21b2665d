// The tide table and the list of campers.
import icons { Icon }
import ./beach { Tide, last_tide }
import ./campers { camper_in }
import ./game { words_per_tide }
import ./hand
import ./input { focus_beach }
import ./shown
import ./tides
import ./wording

pub view TideTable() {
  <section>
    <h2 id="countdown">
      if tides.is_coming_in {
        {wording.here_comes(shown.tide)}
      } else {
        {wording.countdown(shown.game)}
      }
    </h2>
    <div class="tides" role="group" aria-label="Tide to preview">
      for tide in 1..=last_tide { <TideButton tide={tide}/> }
    </div>
    <small class="muted">{wording.about_preview(shown.tide)}</small>
  </section>
}

view TideButton(tide: Tide) {
  <button
    class="plain"
    aria-pressed={tide == shown.tide}
    disabled={tide <= shown.tides_seen}
    on.click={
      shown.look_at(tide)
      focus_beach()
    }
  >
    "Tide {tide}"
    <span class="pips">
      for word in (tide - 1) * words_per_tide..tide * words_per_tide {
        <i class.laid={word < shown.game.words_laid}></i>
      }
    </span>
  </button>
}

pub view Campers() {
  <ul class="campers" aria-label="Campers">
    for number, tent in shown.game.beach.tents key number {
      camper = camper_in(number)
      fate = hand.outlook.fate_of(tent)
      <li>
        <span style.color={camper.color}><Icon name={icons.tent}/></span>
        <b>{camper.called}</b>
        <span class="fate" class.safe={fate is :safe} class.soaked={fate is :soaked(_)}>
          {wording.about_fate(fate)}
        </span>
      </li>
    }
  </ul>
}

pub view Stars(count: Int) {
  <span class="stars" role="img" aria-label="{count} of 3 stars">
    {"★".repeat(count)}{"☆".repeat(3 - count)}
  </span>
}
