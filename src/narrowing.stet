// Spots the clauses that make sense by themselves, but may mean less beside the rest of the reply.

import ./clauses { Clause }
import ./decide { Reason }
import ./names { Kind, names_in }
import ./offer { Offer }
import ./parts { Parse }
import ./remarks { Remark }
import ./set_aside { seemingly_offered }
import ./span { Span }
import ./targets { Target }
import ./vocabulary { Word }

// A clause that was set aside. What it seems to offer may still narrow another.
pub data Unread {
  clause: read Clause,
  reason: Reason,
  offered: [Word],
  // Where it stands, shifts with no answer are a yes.
  is_yes_implied: Bool,
}

// Returns the phrases of those clauses.
pub fn phrases_to_hold(
  clauses: [Clause],
  parses: [Parse],
  remarks: [Remark],
  unread: [Unread],
  offer: Offer,
) -> Set<Span> {
  require parses.size == clauses.size

  var phrases = narrowing_name_phrases(remarks, unread)
  phrases.add_all(other_day_phrases(clauses, parses, offer))
  phrases.add_all(rest_of_a_day_phrases(remarks, unread))
  phrases
}

// "Thursday. Packing please" may mean packing on Thursday. Returns the phrases that offer such a
// task or time.
fn narrowing_name_phrases(remarks: [Remark], unread: [Unread]) -> Set<Span> {
  var phrases = Set<Span>()
  if remarks.all(remark => remark.target.names.is_empty()) { return phrases }

  // Nothing is known to fit an offer that wasn't understood, such as "Monday" with no shifts.
  has_an_unclear_offer = unread.any(it => {
    not it.clause.is_question and it.offered.any(word => word.names_shifts())
  })

  // As in "Tuesday if it's mornings", if Tuesday has no morning shift.
  offers_no_shift = remarks.any(remark => {
    remark.answer is :maybe
      and not remark.target.words.is_empty()
      and remark.target.shifts().is_empty()
  })

  offered = offered_by_kind(remarks)
  for remark in remarks {
    if remark.answer is :no { continue }
    for name in remark.target.names {
      kind = name.kind()
      leaves_some_out = has_an_unclear_offer
        or offers_no_shift
        or offered.any((other, shifts) => other != kind and not name.shifts.has_all(shifts))
      if name.is_loose() and leaves_some_out { phrases.add(remark.phrase) }
    }
  }

  phrases
}

fn offered_by_kind(remarks: [Remark]) -> Map<Kind, Set<Int>> {
  var refused = Set<Int>()
  for remark in remarks {
    if remark.answer is :no { refused.add_all(remark.target.shifts()) }
  }

  var offered = Map<Kind, Set<Int>>()
  for remark in remarks {
    // The "either" in "packing or deliveries, either is fine" offers nothing more.
    target = remark.target
    if remark.answer is :no or target.is_unnamed { continue }

    var lists = target.names.map(name => (name.kind(), name.shifts.intersection(target.shifts())))
    if lists.is_empty() { lists.push((Kind {}, target.shifts())) }
    for (kind, shifts) in lists {
      // "Saturday, but not 5" doesn't offer 5.
      remaining = shifts.difference(refused)
      offered.get_or_insert(kind, Set())
        .add_all(if remaining.is_empty() { shifts } else { remaining })
    }
  }

  offered
}

// "Can't do Thursday morning but I can do 1pm" may offer Thursday at 1pm. Returns the phrases that
// offer such a time, if it fits a shift on another day.
fn other_day_phrases(clauses: [Clause], parses: [Parse], offer: Offer) -> Set<Span> {
  require parses.size == clauses.size

  var phrases = Set<Span>(), same_day = offer.numbers()
  for at, clause in clauses {
    :parts(parts) = parses[at] else {
      // The part of the day needn't be on offer.
      if clause.words.any(word => word is :answer(:no, _)) {
        keep_to_its_days(edit same_day, clause.words, offer)
      }

      continue
    }

    for part in parts {
      if part.refused() is some(list) { keep_to_its_days(edit same_day, list.words, offer) }
      if part.offered() is some(list) and has_a_time_outside(list, same_day) {
        phrases.add(clause.phrase)
      }
    }
  }

  phrases
}

// Keeps just the shifts that are on each day that the refusal names a part of, or a time on.
fn keep_to_its_days(edit shifts: Set<Int>, refusal: [Word], offer: Offer) {
  if not refusal.any(word => word is :period(..) | :time(_)) { return }

  // As in "Thursday (9am)" and "Thursday, mornings".
  for name in names_in(refusal.filter(word => word is not :gloss | :comma), offer) {
    if name.days is some(day) and (name.has_time() or name.period() is not none) {
      shifts.retain_all(day)
    }
  }
}

fn has_a_time_outside(list: Target, shifts: Set<Int>) -> Bool {
  outside = list.shifts().difference(shifts)
  list.names.any(name => name.is_loose() and name.has_time() and name.shifts.has_any(outside))
}

// In "On Saturday, not 4, the others are fine", the others may be just Saturday's. Returns the
// phrases that say yes to the rest, if the reply also says yes to a day.
fn rest_of_a_day_phrases(remarks: [Remark], unread: [Unread]) -> Set<Span> {
  var phrases = Set<Span>()
  for remark in remarks {
    if remark.answer is :yes and remark.target.is_rest { phrases.add(remark.phrase) }
  }

  if phrases.is_empty() { return phrases }
  if remarks.any(is_a_yes_to_a_day) or unread.any(may_say_yes_to_a_day) { phrases } else { Set() }
}

fn is_a_yes_to_a_day(remark: Remark) -> Bool {
  remark.answer is :yes and remark.target.words.any(word => word.names_a_day())
}

// The same for a clause whose shifts weren't found, as when the offer has two Saturdays.
fn may_say_yes_to_a_day(unread: Unread) -> Bool {
  words = unread.clause.words
  unread.reason is :not_offered | :which_shift
    and seemingly_offered(words).any(word => word.names_a_day())
    and not words.any(word => word is :answer(:maybe, _) | :condition(_))
    and (words.any(word => word is :answer(..)) or unread.is_yes_implied)
}
