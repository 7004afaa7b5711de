// Spots a number that may say how many shifts are listed after it, and not which.

import ./names { name_size }
import ./offer { Offer }
import ./set_aside { shifts_mentioned }
import ./vocabulary { Word }

// Takes the words for what one clause offers, and for what the next does.
pub fn may_count_the_list(offered: [Word], list: [Word], offer: Offer) -> Bool {
  match offered.filter(word => word.names_shifts() or word.is_quantifier()) {
    [:number(count) | :spelled(count)] | [:number(count) | :spelled(count), :noun] =>
      count >= 2 and count == list_size(list, offer)
    else => false
  }
}

// The words of one name come in this order, as in "4 Sat 16 Jan am".
fn place_in_a_name(word: Word) -> Int? {
  match word {
    :days(_) | :time(_) | :task(_) => 2
    :date(..) => 3
    :period(..) => 4
    _ if word.is_numeric() => 1
    else => none
  }
}

// The words of a name with a task or a time come in any order, so that one stands for them all.
fn with_names_shortened(words: [Word]) -> List<Word> {
  var kept = List<Word>(), at = 0
  while at < words.size {
    name = words[at..].first_items(name_size(words[at..]))
    if name.first_where(word => word.is_task_or_time()) is some(word) {
      kept.push(word)
      at += name.size
    } else {
      kept.push(words[at])
      at += 1
    }
  }

  kept
}

// Counts each name once, whether or not it's on offer. A range counts as its numbers.
fn list_size(list: [Word], offer: Offer) -> Int {
  words = with_names_shortened(list).filter(word => word is not :noun)

  var size = 0, in_ranges = Set<Int>(), named = Set<Int>(), gloss_place: Int? = none
  for at, word in words {
    place = place_in_a_name(word) else continue
    previous = words.get(at - 1) else Word.comma
    if place_in_a_name(previous) is some(earlier) and earlier < place { continue }

    // Both days in "1 and 3 (Tuesday and Friday)" are second names.
    shifts = shifts_mentioned([word], offer)
    is_gloss = previous is :gloss or (gloss_place == place and named.has_any(shifts))
    gloss_place = if is_gloss { place } else { none }
    if is_gloss { continue }

    if word is :range(..) { in_ranges.add_all(shifts) } else { size += 1 }
    named.add_all(shifts)
  }

  size + in_ranges.size
}
