// Reads a logbook from the browser's storage, and keeps all that it can of a damaged one.
import json { Json }
import ./logbook { Logbook, Score, StarCount }
import ./night { Diary }

// The logbook's fields that have an entry for each site.
type Section = diaries | bests | stars | watched

// A misshapen section may still have some members that are worth decoding.
type Shape = sound | misshapen(survivors: List<json.Member>)

// One thing that's kept about a site, as JSON that hasn't been read yet.
data Entry { name: Text, text: Text }

// Without these, a repeated name or deep nesting in one entry would fail the whole text.
const lenient = json.Options { allow_duplicates: true, keep_deeper_raw: true }

// This stops short of the moves themselves, which are most of a logbook.
const outline_only = json.Options { ..lenient, max_depth: 4 }

// Leaves out each entry that's damaged. Returns none if the text isn't a logbook at all.
pub fn read_logbook(text: Str) -> Logbook? {
  claim if json.try_decode<Logbook>(text) is some(whole) { result == whole or is_misshapen(text) }

  // Nearly every logbook is sound, and is much quicker to decode whole.
  if json.try_decode<Logbook>(text) is some(whole) and not is_misshapen(text) { return whole }

  stored = json.parse_with(text, lenient) catch _ { return none }
  if not Section.all.any(section => section.shows_a_logbook(stored)) { return none }

  (diaries, has_lost_night) = salvage<Diary>(stored, :diaries)
  (bests, has_lost_score) = salvage<Score>(stored, :bests)
  (stars, has_lost_stars) = salvage<StarCount>(stored, :stars)
  (watched, has_lost_mark) = salvage<Bool>(stored, :watched)
  Logbook {
    last_site: stored.at("last_site").as_text() else "",
    diaries,
    bests,
    stars,
    watched,
    has_lost_entries: has_lost_night or has_lost_score or has_lost_stars or has_lost_mark,
  }
}

// Decides what's damage, apart from an entry that won't decode. Decoding alone would take a null
// section for an empty one, and a night with no list of moves for one that hasn't begun.
fn Section.shape_in(self, stored: json.Doc) -> Shape {
  match stored.at(@name).value() {
    :object(nights) if self == :diaries and not nights.all(has_moves) =>
      :misshapen(nights.filter(has_moves))
    :object(_) => :sound
    // An older save lacks some sections, which is no loss.
    :missing => :sound
    else => :misshapen([])
  }
}

fn has_moves(night: json.Member) -> Bool { night.value.at("moves").as_list() is not none }

fn is_misshapen(text: Str) -> Bool {
  stored = json.parse_with(text, outline_only) catch _ { return false }
  Section.all.any(section => section.shape_in(stored) is :misshapen(_))
}

// Whether this section is reason enough to salvage the text, and not to start afresh.
fn Section.shows_a_logbook(self, stored: json.Doc) -> Bool {
  match stored.at(@name).value() {
    :null => true
    // Watched marks alone leave no night, score or star, so the player can't be told that the rest
    // are safe.
    :object(_) => self != :watched
    else => false
  }
}

// Also returns whether anything was lost.
fn salvage<T: Json + Copy + Owned>(stored: json.Doc, section: Section) -> (Map<Text, T>, Bool) {
  shape = section.shape_in(stored)
  members = match shape {
    :sound => stored.at(section.name).as_object()?.list() else []
    :misshapen(survivors) => survivors
  }

  kept = readable<T>(members.map(member => Entry { name: member.name, text: member.value.json() }))
  (kept, shape is :misshapen(_) or kept.size < members.size)
}

fn readable<T: Json + Copy + Owned>(entries: [Entry]) -> Map<Text, T> {
  // No entry is lost for what's wrong with another, and none is made up.
  claim every entry in entries {
    if json.try_decode<T>(entry.text) is not none { result.has(entry.name) }
  }

  claim every name, value in result {
    any entry in entries {
      entry.name == name and identical(json.try_decode<T>(entry.text), some(value))
    }
  }

  var kept = Map<Text, T>()
  for entry in entries {
    if json.try_decode<T>(entry.text) is some(value) { kept[entry.name] = value }
  }

  kept
}
