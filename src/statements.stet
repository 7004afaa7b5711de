// Turns a reply into the statements that its shifts are decided by. This is where one remark can
// narrow another, wherever the two stand in the reply.

import ./clauses { Clause, is_always_held, is_firm, is_legible }
import ./decide { Statement, is_held_up, is_set_aside }
import ./goodbyes { unexpected_goodbyes }
import ./offer { Offer }
import ./remarks { Remark, Remarks, remarks_of }
import ./targets { Target }

// What all of a reply's remarks add up to. An unclear clause counts as an offer, since it may be
// one.
data Totals {
  refused: Set<Int> = Set(),
  offered: Set<Int> = Set(),
  offered_by_number: Set<Int> = Set(),
  // Each is listed once, however often it's named.
  offered_groups: List<OfferedGroup> = [],
  // How many remarks offer some shifts, even if the food bank has no such shifts.
  offer_count: Size = 0,
}

// A day, a date or a part of a day that the reply offers.
data OfferedGroup {
  shifts: Set<Int>,
  // The shifts that are offered wherever this group is, including its own.
  always_with: Set<Int>,
}

pub fn statements_of(clauses: [Clause], offer: Offer) -> List<Statement> {
  claim every said in result {
    if said.stance is :yes {
      any clause in clauses { is_firm(clause) and clause.phrase == said.phrase }
    }
  }

  claim every said in result {
    if said.stance is :choice {
      any clause in clauses { is_legible(clause) and clause.phrase == said.phrase }
    }
  }

  claim every clause in clauses {
    if is_always_held(clause) { is_set_aside(result, clause.phrase) and is_held_up(result) }
  }

  remarks = with_rest_resolved(remarks_of(clauses, offer), doubtful_shifts(clauses, offer))
  totals = totals_of(remarks)
  answers = remarks.understood.flat_map(remark => statements_for(remark, totals))
  answers + remarks.set_aside + unexpected_goodbyes(clauses, answers, offer)
}

// The shifts that doubtful numbers would name. They don't count as mentioned, but "no to the rest"
// mustn't turn them down.
fn doubtful_shifts(clauses: [Clause], offer: Offer) -> Set<Int> {
  offer.numbers().filter(number => clauses.any(clause => {
    clause.words.any(word => word is :doubtful(first, last) and first <= number <= last)
  }))
}

// Takes every shift that the reply names, or may name, out of "the rest".
fn with_rest_resolved(take remarks: Remarks, take doubtful: Set<Int>) -> Remarks {
  var named = doubtful
  for unclear in remarks.set_aside { named.add_all(unclear.shifts) }
  for remark in remarks.understood {
    if not remark.target.is_rest and not remark.target.is_unnamed {
      named.add_all(remark.target.shifts())
    }
  }

  for edit remark in remarks.understood {
    if remark.target.is_rest { remark.target = remark.target.without(named) }
  }

  remarks
}

fn totals_of(remarks: Remarks) -> Totals {
  var totals = Totals { offer_count: remarks.understood.count(is_an_offer) }
  for unclear in remarks.set_aside {
    totals.offered.add_all(unclear.shifts)
    if not unclear.shifts.is_empty() or unclear.stance == :unclear(:not_offered) {
      totals.offer_count += 1
    }
  }

  for remark in remarks.understood {
    if remark.answer is :no {
      totals.refused.add_all(remark.target.shifts())
    } else if not remark.target.is_unnamed {
      totals.offered.add_all(remark.target.shifts())
      totals.offered_by_number.add_all(remark.target.by_number)
      totals.add_groups(remark.target)
    }
  }

  totals
}

fn Totals.add_groups(edit self, target: Target) {
  for shifts in target.groups {
    if edit @offered_groups.first_where(group => group.shifts == shifts) is some(known) {
      known.always_with.retain_all(target.by_group)
    } else {
      @offered_groups.push(OfferedGroup { shifts, always_with: target.by_group })
    }
  }
}

fn is_an_offer(remark: Remark) -> Bool {
  remark.answer is not :no and not remark.target.shifts().is_empty()
}

fn statements_for(remark: Remark, totals: Totals) -> List<Statement> {
  claim every said in result {
    said.phrase == remark.phrase
      and if said.stance is :yes {
        remark.answer is :yes and not remark.is_alternative and not remark.target.is_choice
      }
  }

  // An either-or isn't split up. It only loses shifts that the reply refuses.
  claim if remark.answer is not :no
      and (remark.target.is_choice or remark.is_alternative)
      and not remark.target.is_unnamed {
    any said in result {
      said.stance is :choice | :unclear(_) and every number: Int {
        not remark.target.has(number) or said.shifts.has(number) or totals.refused.has(number)
      }
    }
  }

  // A condition covers each of the remark's own shifts, even if they're also a choice.
  claim if remark.answer is :maybe {
    any condition in result {
      condition.stance is :condition and every said in result {
        every number in said.shifts {
          condition.shifts.has(number) or not remark.target.has(number)
        }
      }
    }
  }

  Remark { phrase, is_open_ended, .. } = remark
  match remark.answer {
    :no => [Statement { stance: :no, shifts: remark.target.shifts(), phrase }]
    :yes => [offer_in(remark, totals)]
    :maybe => {
      offered = offer_in(remark, totals)

      // The condition in "yes to 1, or maybe 2" is only on 2, though the choice has both.
      shifts = offered.shifts.intersection(remark.target.shifts())
      condition = Statement { stance: :condition, shifts, phrase, is_open_ended }
      if offered.stance is :yes { [condition] } else { [offered, condition] }
    }
  }
}

// What a remark offers, leaving aside any condition.
fn offer_in(remark: Remark, totals: Totals) -> Statement {
  phrase = remark.phrase

  // In "1 and 2, either is fine", the "either" means those two.
  if remark.target.is_unnamed and not totals.offered.is_empty() {
    shifts = totals.offered.intersection(remark.target.shifts()).difference(totals.refused)
    return Statement { stance: :choice, shifts, phrase }
  }

  if may_choose_among_refused(remark.target, totals) {
    shifts = remark.target.shifts()
    return Statement { stance: :unclear(:ambiguous), shifts, phrase }
  }

  shifts = without_exceptions(remark, totals)

  // Nothing says how far back an "or" reaches, so it's set against every other offer.
  if remark.is_alternative {
    choices = totals.offered.difference(totals.refused).union(shifts)
    return Statement { stance: :choice, shifts: choices, phrase }
  }

  if may_limit_other_offers(remark, totals) {
    return Statement { stance: :unclear(:ambiguous), shifts, phrase, is_open_ended: true }
  }

  if may_be_limited_by_a_pick(remark.target, totals) {
    return Statement { stance: :unclear(:which_shift), shifts, phrase }
  }

  Statement { stance: if remark.target.is_choice { :choice } else { :yes }, shifts, phrase }
}

// In "I can't do 1 and 2, but either is fine", the "either" may mean those two, and not the others.
fn may_choose_among_refused(target: Target, totals: Totals) -> Bool {
  target.is_unnamed and target.shifts().intersection(totals.refused).size > 1
}

// In "Saturday, but not 4", the no is an exception. A no to the whole of a group, or to a shift
// that was offered by its number, is a contradiction, so the yes is left to clash with it.
fn without_exceptions(remark: Remark, totals: Totals) -> Set<Int> {
  remaining = remark.target.by_group.difference(totals.refused)
  if remaining.is_empty() {
    remark.target.shifts()
  } else {
    remaining.union(remark.target.by_number)
  }
}

// After "1 and 4 are fine", "mornings are good" or "just 4" may narrow the offer, and not add to
// it.
fn may_limit_other_offers(remark: Remark, totals: Totals) -> Bool {
  (remark.target.is_loose or remark.target.is_only) and totals.offer_count > 1
}

// "Saturday is fine, 4 please" and "Saturday is fine, Saturday morning please" may offer just one
// of Saturday's shifts.
fn may_be_limited_by_a_pick(target: Target, totals: Totals) -> Bool {
  remaining = target.by_group.difference(totals.refused)

  var picked = copy totals.offered_by_number
  for other in totals.offered_groups {
    // As "Thursday" does to "weekdays".
    splits_a_group =
      target.groups.any(group => other.shifts.has_any(group) and not other.shifts.has_all(group))

    // As "Thursday" does to "Thursday and Friday", if it also comes without Friday.
    splits_the_list =
      target.by_group.has_all(other.shifts) and not other.always_with.has_all(remaining)
    if splits_a_group or splits_the_list { picked.add_all(other.shifts) }
  }

  remaining.has_any(picked) and not picked.has_all(remaining)
}
