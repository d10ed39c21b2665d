// The buttons that lead away from the game in hand.
import icons { Icon }
import ./chooser { Chooser }
import ./help { Help }
import ./input { focus_beach }
import ./questions
import ./sound
import ./watching

type Overlay = help | beaches

pub view Menu() {
  var overlay: Overlay? = none

  fn close() {
    @overlay = none
    focus_beach()
  }

  <nav aria-label="Game">
    <button class="ghost" on.click={@overlay = :help}>
      <Icon name={icons.life_buoy}/>"How to play"
    </button>
    <button class="ghost" on.click={@overlay = :beaches}><Icon name={icons.map}/>"Beaches"</button>
    <button class="ghost" disabled={watching.is_on} on.click={questions.start_over()}>
      <Icon name={icons.rotate_ccw}/>"Start over"
    </button>
    <button
      class="ghost"
      on.click={
        sound.toggle()
        focus_beach()
      }
    >
      if sound.is_on {
        <Icon name={icons.volume_2}/> "Sound is on"
      } else {
        <Icon name={icons.volume_x}/> "Sound is off"
      }
    </button>
  </nav>
  if @overlay == :help { <Help on.close={close()}/> }
  if @overlay == :beaches { <Chooser on.close={close()}/> }
}
