// How to play.
import widgets/dialog
import widgets/shortcuts
import ./input
import ./words { is_vowel }

const all_keys = input.beach_keys + input.page_keys

pub view Help(on.close) {
  <dialog.Dialog class="help" aria-label="How to play" on.close={on.close()}>
    <header class="row">
      <h2>"How to hold back the sea"</h2>
      <button class="end" on.click={on.close()}>"Close"</button>
    </header>
    <div class="lessons">
      <Lesson
        chart="~~~~~ #DAM# ~~~~~"
        caption="Consonants are sandbags, but a vowel lets the water through."
      />
      <Lesson
        chart="~~~~~ #DAM# ..T.."
        caption="So put a consonant behind it, or in front. Here the T makes AT."
      />
      <Lesson
        chart="~~~~~ #DRY~ ....#"
        caption="Water never slips through a diagonal, and Y is a consonant."
      />
    </div>
    <ul>
      <li>
        "Your first word goes anywhere on the sand, and each later one has to touch the wall. Every run of letters, across or down, must be a word of up to nine letters."
      </li>
      <li>
        "The tide comes in after every third word, four times in all. A square's number is the first tide that's high enough to cover it. Rocks and grass stay above them all."
      </li>
      <li>"A vowel is a sponge. Once the water touches it, it leaks even on high ground."</li>
      <li>
        "Dotted trails show how the water will get to each tent. When there are none left, sleep till dawn. The fewer words you've used, the better."
      </li>
      <li>"Before you lay a word, you can drag it about, or tap it to turn it."</li>
      <li>
        "Once a night, you can pick a letter and dig it out with the spade, so long as every run that's left is a word. A dig brings no tide nearer, and can't be undone."
      </li>
    </ul>
    <shortcuts.Sheet class="keys" commands={all_keys}/>
  </dialog.Dialog>
}

// In a chart, ~ is water, # is a rock and a dot is dry sand.
view Lesson(chart: Str, caption: Str) {
  <figure>
    <div class="chart" aria-hidden="true">
      for at, mark in chart.replace(" ", "").into_bytes() key at {
        <span class.water={mark == '~' or is_vowel(mark)}>
          if mark == '#' { <span class="rock"></span> }
          if mark is 'A'..='Z' {
            <span class="tile" class.vowel={is_vowel(mark)}>"{Char(mark)}"</span>
          }
        </span>
      }
    </div>
    <figcaption>{caption}</figcaption>
  </figure>
}
