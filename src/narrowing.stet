// Spots a task or a time that may narrow what the rest of the reply offers, and not add to it.
// "Thursday. Packing please" may mean packing on Thursday.

import ./names { Kind }
import ./remarks { Remark }
import ./span { Span }

// Returns the phrases that offer such a name. Nothing is known to fit an offer that wasn't
// understood, such as "Monday" if Monday has no shifts.
pub fn narrowing_phrases(remarks: [Remark], has_an_unclear_offer: Bool) -> Set<Span> {
  var phrases = Set<Span>()
  if remarks.all(remark => remark.target.names.is_empty()) { return phrases }

  // As in "Tuesday if it's mornings", if Tuesday has no morning shift.
  offers_no_shift = remarks.any(remark => {
    remark.answer is :maybe
      and not remark.target.words.is_empty()
      and remark.target.shifts().is_empty()
  })

  offered = offered_by_kind(remarks)
  for remark in remarks {
    if remark.answer is :no { continue }
    for name in remark.target.names {
      kind = name.kind()
      leaves_some_out = has_an_unclear_offer
        or offers_no_shift
        or offered.any((other, shifts) => other != kind and not name.shifts.has_all(shifts))
      if name.is_loose() and leaves_some_out { phrases.add(remark.phrase) }
    }
  }

  phrases
}

fn offered_by_kind(remarks: [Remark]) -> Map<Kind, Set<Int>> {
  var refused = Set<Int>()
  for remark in remarks {
    if remark.answer is :no { refused.add_all(remark.target.shifts()) }
  }

  var offered = Map<Kind, Set<Int>>()
  for remark in remarks {
    // The "either" in "packing or deliveries, either is fine" offers nothing more.
    target = remark.target
    if remark.answer is :no or target.is_unnamed { continue }

    var lists = target.names.map(name => (name.kind(), name.shifts.intersection(target.shifts())))
    if lists.is_empty() { lists.push((Kind {}, target.shifts())) }
    for (kind, shifts) in lists {
      // "Saturday, but not 5" doesn't offer 5.
      remaining = shifts.difference(refused)
      offered.get_or_insert(kind, Set())
        .add_all(if remaining.is_empty() { shifts } else { remaining })
    }
  }

  offered
}
