// Spots a number that may say how many shifts are listed after it, and not which.

import ./clauses { Clause }
import ./names { name_size }
import ./offer { Offer }
import ./parts { Parse, parse }
import ./set_aside { seemingly_offered, shifts_mentioned }
import ./vocabulary { Word }

// Takes the offered_words of the clause and of the next.
pub fn may_be_a_count(clause: Clause, offered: [Word], next: [Word], offer: Offer) -> Bool {
  // The dot in "2. 1 and 3" may end a sentence, though it ends no clause.
  is_dotted = clause.is_dotted and not offered.is_empty() and clause.words.first() == offered[0]
  may_count_the_list(offered, next, offer)
    or (is_dotted and may_count_the_list(offered[..1], offered[1..], offer))
}

// The same for two fragments that are about to be joined, as in "I can do 2, Thursday and Friday
// work". Each is read by itself, since nothing will show where they met.
pub fn may_count_the_next(fragment: Clause, next: Clause, offer: Offer) -> Bool {
  offered = offered_words(fragment, parse(fragment, offer))
  may_count_the_list(offered, offered_words(next, parse(next, offer)), offer)
}

// The words for whatever a clause offers, by a yes, a choice or a condition.
pub fn offered_words(clause: Clause, parse: Parse) -> List<Word> {
  match parse {
    :parts(parts) => parts.flat_map(part => {
      if part.offered() is some(list) { list.words + [Word.also] } else { [] }
    })
    :failed(_) if clause.has_unknown_words() or clause.has_doubtful_numbers() => []
    :failed(_) => seemingly_offered(clause.words)
  }
}

// Takes the words for what one clause offers, and for what the next does.
fn may_count_the_list(offered: [Word], list: [Word], offer: Offer) -> Bool {
  match offered.filter(word => word.names_shifts() or word.is_quantifier()) {
    [:number(count) | :spelled(count)] | [:number(count) | :spelled(count), :noun] =>
      count >= 2 and count == count_names(list, offer)
    else => false
  }
}

// The words of one name come in this order, as in "4 Sat 16 Jan am".
fn place_in_a_name(word: Word) -> Int? {
  match word {
    :days(_) | :time(_) | :task(_) => 2
    :date(..) => 3
    :period(..) => 4
    _ if word.is_numeric() => 1
    else => none
  }
}

// The words of a name with a task or a time come in any order, so that one stands for them all.
fn with_names_shortened(words: [Word]) -> List<Word> {
  var kept = List<Word>(), at = 0
  while at < words.size {
    name = words[at..].first_items(name_size(words[at..]))
    if name.first_where(word => word.is_task_or_time()) is some(word) {
      kept.push(word)
      at += name.size
    } else {
      kept.push(words[at])
      at += 1
    }
  }

  kept
}

// Counts each name once, whether or not it's on offer. A range counts as its numbers.
fn count_names(list: [Word], offer: Offer) -> Int {
  words = with_names_shortened(list).filter(word => word is not :noun)

  var size = 0, in_ranges = Set<Int>(), named = Set<Int>(), gloss_place: Int? = none
  for at, word in words {
    place = place_in_a_name(word) else continue
    previous = words.get(at - 1) else Word.comma
    if place_in_a_name(previous) is some(earlier) and earlier < place { continue }

    // Both days in "1 and 3 (Tuesday and Friday)" are second names.
    shifts = shifts_mentioned([word], offer)
    is_gloss = previous is :gloss or (gloss_place == place and named.has_any(shifts))
    gloss_place = if is_gloss { place } else { none }
    if is_gloss { continue }

    if word is :range(..) { in_ranges.add_all(shifts) } else { size += 1 }
    named.add_all(shifts)
  }

  size + in_ranges.size
}
