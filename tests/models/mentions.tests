// Rule 3 on jumbles: a shift stays unanswered unless some word could be about it. What a word could
// be about is worked out here from the text, with none of the library's code.

import /tests/helpers/outcomes { outcome }
import /tests/helpers/phrasing { jumbles }
import /tests/helpers/samples { Slot, Slots, offer_of }

const any_shift: List<Text> = ["either", "all", "both", "rest", "none"]
const refusals: List<Text> = ["no", "not", "won't"]
const agreements: List<Text> = ["yes", "can", "works", "work", "maybe", "if", "unless"]
const days: List<Text> = ["Friday", "Saturday", "16th"]

// Keeps each range in one word, and leaves out the "mornings" that's only a condition.
fn words_of(reply: Str) -> List<Text> {
  var plain = "\n {reply}".replace("if it's mornings", "if needed").replace("only one", "either")

  // The mark after a number that begins a line ends nothing, so "1. - 3." is a range.
  for number in 1..=5 { plain = plain.replace("\n {number} . ", "\n {number} ") }
  plain.replace(" - ", "-").split(' ').map(word => "{word}")
}

fn names(word: Str, previous: Str, number: Int, slot: Slot) -> Bool {
  pieces = word.split('-').map(piece => "{piece}")
  numbers = pieces.filter_map(piece => if piece == "one" { 1 } else { piece.to_int() })
  if numbers.any(it => it <= number) and numbers.any(it => it >= number) { return true }

  // Straight after a day, a part of the day only narrows it.
  periods = if days.any(day => previous.ends_with(day)) { pieces[1..] } else { pieces[..] }
  pieces.any(piece => any_shift.has(piece) or piece == slot.day.weekday)
    or pieces.has("{slot.day.date}th")
    or (periods.has("mornings") and slot.hours.first < 12)
    or (periods.has("evening") and slot.hours.end > 17)
}

fn may_mention(reply: Str, number: Int, slots: [Slot]) -> Bool {
  words = words_of(reply)
  for at, word in words {
    if names(word, words.get(at - 1) else "", number, slots[number - 1]) { return true }
  }

  // A plain no is about every shift, and a plain yes is about the only one.
  pieces = reply.words().map(word => "{word}")
  names_shifts = reply.bytes.any(byte => byte.is_digit())
    or ["Friday", "Saturday", "evening"].any(name => reply.contains(name))
  (pieces.any(piece => refusals.has(piece)) and not names_shifts)
    or (pieces.any(piece => agreements.has(piece)) and slots.size == 1)
}

test "a shift that no word could be about stays unanswered" (slots: Slots, picks: List<u8>) {
  for reply in jumbles(picks) {
    marks = outcome(offer_of(slots), reply)
    for number in 1..=slots.size {
      if not may_mention(reply, number, slots) {
        expect (reply, number, marks[number - 1..number]) == (reply, number, "-")
      }
    }
  }
}
