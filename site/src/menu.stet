// The buttons that lead away from the game in hand.
import icons { Icon }
import widgets/dialog
import ./chooser { Chooser }
import ./help { Help }
import ./input { focus_beach }
import ./own_night
import ./session
import ./shown
import ./sound
import ./watching
import ./wording

type Overlay = help | beaches

action start_over() {
  skip if running

  detail = wording.before_starting_over
  if shown.is_dawn
      or await dialog.confirm("Start this beach over?", detail: detail, accept: "Clear the wall") {
    session.start_over()
  }

  focus_beach()
}

// Another tab may move while the question is open, and the player wasn't asked about that wall.
task withdraw_question {
  restart on own_night.night.diary

  start_over.stop()
}

pub view Menu() {
  var overlay: Overlay? = none

  fn close() {
    @overlay = none
    focus_beach()
  }

  <nav aria-label="Game">
    <button class="ghost" on.click={@overlay = :help}>
      <Icon name={icons.life_buoy}/>"How to play"
    </button>
    <button class="ghost" on.click={@overlay = :beaches}><Icon name={icons.map}/>"Beaches"</button>
    <button class="ghost" disabled={watching.is_on} on.click={start_over()}>
      <Icon name={icons.rotate_ccw}/>"Start over"
    </button>
    <button
      class="ghost"
      on.click={
        sound.toggle()
        focus_beach()
      }
    >
      if sound.is_on {
        <Icon name={icons.volume_2}/> "Sound is on"
      } else {
        <Icon name={icons.volume_x}/> "Sound is off"
      }
    </button>
  </nav>
  if @overlay == :help { <Help on.close={close()}/> }
  if @overlay == :beaches { <Chooser on.close={close()}/> }
}
