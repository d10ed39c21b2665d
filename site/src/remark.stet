// The line under the beach. This picks what it's about, and wording.stet has the sentences.
import ./hand
import ./own_night
import ./shown
import ./tides
import ./walkthrough { Walkthrough }
import ./watching
import ./wording { SaveWarning }

type Topic = model(Walkthrough) | dawn | tide | next_move | word_in_hand

live topic: Topic = if watching.walkthrough is some(walkthrough) {
  :model(walkthrough)
} else if shown.is_dawn {
  :dawn
} else if tides.is_coming_in {
  :tide
} else if hand.is_empty {
  :next_move
} else {
  :word_in_hand
}

fn about(topic: Topic) -> Text {
  match topic {
    :model(walkthrough) => wording.about_step(walkthrough)
    :dawn => wording.good_morning(shown.game)
    :tide => wording.tide_is_coming(shown.tide)
    :next_move => wording.prompt(shown.game)
    :word_in_hand => about_word_in_hand()
  }
}

fn about_word_in_hand() -> Text {
  if hand.objection is some(refusal) {
    wording.about_refusal(refusal)
  } else if is_watched_opening() {
    wording.about_watched_opening(hand.draft)
  } else {
    wording.about_good_draft(hand.draft, shown.game)
  }
}

fn is_watched_opening() -> Bool {
  shown.game.words_laid == 0 and own_night.logbook.capped_opening(own_night.site) == hand.draft.word
}

// These take the place of the usual remark, when there's nothing more pressing to say.
fn warnings_for(topic: Topic) -> List<SaveWarning> {
  match topic {
    :next_move => own_night.warnings()
    :dawn => own_night.warnings().filter(warning => warning.is_shown_at_dawn)
    :model(_) | :tide | :word_in_hand => []
  }
}

pub view Remark() {
  <p class="remark" role="status">{wording.about_save(warnings_for(@topic)) else about(@topic)}</p>
}
