// Spots numbers that may be days of the month, and not the numbers of shifts.

import ./calendar { on_date }
import ./offer { Offer }
import ./vocabulary { Word }

pub fn may_hide_a_date(words: [Word], offer: Offer) -> Bool {
  for at, word in words {
    :number(number) = word else continue
    if words.get(at - 1) is some(:noun) { continue }

    // As in "not 16", if there are five shifts and one is on the 16th.
    if not offer.has(number) and is_on_offer(number, none, offer) { return true }

    // Either half of "1/4" may be the month.
    if words[at + 1..] is [:otherwise, :slash, :number(other), ..]
        and (is_on_offer(number, other, offer) or is_on_offer(other, number, offer)) {
      return true
    }

    if is_listed_with_a_date(words[..at], words[at + 1..]) { return true }
  }

  false
}

fn is_on_offer(day: Int, month: Int?, offer: Offer) -> Bool {
  not on_date(offer, day, month).is_empty()
}

// Takes the words on each side of a number, such as the 4 in "Jan 2 and 4". One with a day of its
// own, as in "2) Mon 4 Jan", is a shift's.
fn is_listed_with_a_date(before: [Word], after: [Word]) -> Bool {
  if after.first() is some(:days(_) | :date(..)) { return false }
  before.last_where(is_past_the_joiners) is some(:date(..))
    or after.first_where(is_past_the_joiners) is some(:date(..))
}

// The 2 in "Jan 4 (2)" isn't another item in a list.
pub fn is_past_the_joiners(word: Word) -> Bool { word is :gloss or not word.is_joiner() }
