// Completes each clause from the ones around it, so that every answer has its shifts.

import ./calendar { in_period }
import ./clauses { Clause, is_always_held, is_firm, is_legible }
import ./counts { may_be_a_count, offered_words }
import ./decide { Reason, Statement, is_held_up, is_set_aside }
import ./narrowing { Unread, phrases_to_hold }
import ./offer { Offer }
import ./parts { Parse, Part, has_only_maybes, parse }
import ./set_aside { set_aside }
import ./span { Span }
import ./targets { Target }
import ./vocabulary { Answer }

// An answer and the shifts that it covers.
pub data Remark {
  answer: Answer,
  target: Target,
  phrase: Span,
  // It's offered in place of the reply's other shifts, as in "yes to 1, or I can do 2".
  is_alternative: Bool = false,
  // Its condition may cover the reply's other offers too.
  is_open_ended: Bool = false,
}

// Each clause of a reply ends up in one of these lists, unless it adds nothing.
pub data Remarks { understood: List<Remark>, set_aside: List<Statement> }

// What the reply has, as a whole.
data Survey {
  // Whether any clause says which shifts it's about.
  names_shifts: Bool,
  // The position of the first clause that may offer some named shifts.
  first_offer: Int?,
  // Whether the first shifts that it names are refused.
  opens_with_a_refusal: Bool,
  // Whether any clause names a shift that isn't on offer.
  names_other_shifts: Bool,
}

// What's known about a clause's neighbors.
data Surroundings {
  // The last thing said before it, if anything was.
  mood: Mood,
  follows_an_offer: Bool,
  follows_a_goodbye: Bool,
  is_before_an_apology: Bool,
  // Its number may count the shifts that come next, as in "I can do 2. Tuesday and Friday".
  may_be_a_count: Bool,
}

type Mood = neutral | willing | refusing | apologetic | doubtful

pub fn remarks_of(clauses: [Clause], offer: Offer) -> Remarks {
  claim every said in result.set_aside { said.stance is :unclear(_) }
  claim every remark in result.understood {
    if remark.answer is :yes {
      any clause in clauses { is_firm(clause) and clause.phrase == remark.phrase }
    }
  }

  claim every remark in result.understood {
    any clause in clauses { is_legible(clause) and clause.phrase == remark.phrase }
  }

  claim every clause in clauses {
    if is_always_held(clause) {
      is_set_aside(result.set_aside, clause.phrase) and is_held_up(result.set_aside)
    }
  }

  parses = clauses.map(clause => parse(clause, offer))
  all_parts = parses.flat_map(parse => if parse is :parts(parts) { parts } else { [] })
  survey = Survey {
    names_shifts: clauses.any(
      clause => clause.words.any(word => word.names_shifts() or word.is_quantifier())
    ),
    first_offer: parses.find_where(parse => parse is :parts(parts) and parts.any(is_an_offer)),
    opens_with_a_refusal: all_parts.first_where(part => part.target is not none) is some(first)
      and first.answer == :no,
    names_other_shifts: parses.any(parse => parse is :failed(:not_offered)),
  }

  offered = List.filled_by(clauses.size, at => offered_words(clauses[at], parses[at]))

  var understood = List<Remark>(), unclear = List<Statement>(), unread = List<Unread>()
  var mood = Mood.neutral
  for at, clause in clauses {
    invariant every said in unclear { said.stance is :unclear(_) }
    invariant every remark in understood {
      any it in clauses[..at] {
        is_legible(it) and it.phrase == remark.phrase and (is_firm(it) or remark.answer is not :yes)
      }
    }

    invariant every it in clauses[..at] {
      if is_always_held(it) { is_set_aside(unclear, it.phrase) and is_held_up(unclear) }
    }

    around = Surroundings {
      mood,
      follows_an_offer: survey.first_offer is some(first) and first < at,
      follows_a_goodbye: clauses.get(at - 1) is some(last) and not last.goodbye_list.is_empty(),
      is_before_an_apology: clauses.get(at + 1) is some(next) and is_only_an_apology(next),
      may_be_a_count: may_be_a_count(clause, offered[at], offered.get(at + 1) else [], offer),
    }

    remarks = complete(clause, parses[at], around, survey, offer) catch reason {
      said = set_aside(clause, reason, offer)
      unclear.push(Statement { ..said, is_open_ended: said.is_open_ended or around.may_be_a_count })

      is_yes_implied = implies_yes(clause, 1, around)
      unread.push(Unread { clause, reason, offered: offered[at], is_yes_implied })
      mood = :doubtful
      continue
    }

    understood.extend(remarks)
    mood = mood_after(clause, parses[at], mood)
  }

  held = phrases_to_hold(clauses, parses, understood, unread, offer)
  with_held(Remarks { understood, set_aside: unclear }, held, clauses, offer)
}

fn with_held(take remarks: Remarks, held: Set<Span>, clauses: [Clause], offer: Offer) -> Remarks {
  remarks.understood.retain(remark => not held.has(remark.phrase))
  for clause in clauses {
    if held.has(clause.phrase) { remarks.set_aside.push(set_aside(clause, :ambiguous, offer)) }
  }

  remarks
}

fn is_an_offer(part: Part) -> Bool {
  part.target is not none and (part.answer != :no or part.exception is not none)
}

fn is_only_an_apology(clause: Clause) -> Bool {
  clause.words.has(:apology) and clause.words.all(word => word is :apology or word.is_courtesy())
}

fn mood_after(clause: Clause, parse: Parse, before: Mood) -> Mood {
  if is_only_an_apology(clause) and before is not :refusing { return :apologetic }
  :parts([.., last]) = parse else return before

  match last.answer {
    none | some(:yes) => :willing
    some(:no) => :refusing
    some(:maybe) => :doubtful
  }
}

fn complete(
  clause: Clause,
  parse: Parse,
  around: Surroundings,
  survey: Survey,
  offer: Offer,
) -> List<Remark> fails Reason {
  claim if parse is :failed(_) { fails }
  claim if succeeds {
    every remark in result {
      remark.phrase == clause.phrase and not (has_only_maybes(parse) and remark.answer is :yes)
    }
  }

  parts = match parse {
    :parts(parts) => parts
    :failed(_) if may_take_back_an_offer(clause, around) => fail Reason.ambiguous
    :failed(reason) => fail reason
  }

  if may_be_a_correction(clause, parts, around) { fail Reason.ambiguous }

  phrase = clause.phrase
  is_floating = has_floating_condition(clause)

  var remarks = List<Remark>()
  for part in parts {
    if part.answer is none and not implies_yes(clause, parts.size, around) { fail Reason.ambiguous }
    answer = part.answer else Answer.yes
    target = part.target else (implied_target(answer, around, survey, offer) else continue)
    ruled_out = ruled_out_by_condition(part, offer)

    remarks.push(Remark {
      answer,
      target: target.without(ruled_out),
      phrase,
      // In "not Saturday, or Friday if it's mornings", the "or" may belong to the refusal.
      is_alternative: part.is_alternative and not (answer is :maybe and around.mood is :refusing),
      is_open_ended: answer is :maybe and (part.target is none or is_floating),
    })

    if part.exception is some(exception) {
      remarks.push(Remark {
        answer: if answer is :no { :yes } else { :no },
        target: exception,
        phrase,
      })
    }

    if not ruled_out.is_empty() {
      remarks.push(Remark { answer: :no, target: Target { by_group: ruled_out }, phrase })
    }
  }

  if around.may_be_a_count { fail Reason.which_shift }
  remarks
}

// In "yes to 1, sorry, yes to 2", the second yes may replace the first.
fn may_be_a_correction(clause: Clause, parts: [Part], around: Surroundings) -> Bool {
  is_an_afterthought(clause, around)
    and parts.first() is some(first)
    and (is_an_offer(first) or first.answer == :yes)
}

// The same for a clause whose shifts weren't found, as in "Friday, sorry, Sunday". One with no
// answer after a "but" may be an exception.
fn may_take_back_an_offer(clause: Clause, around: Surroundings) -> Bool {
  if clause.has_unknown_words() { return false }
  answers = clause.words.filter(word => word is :answer(..))
  (is_an_afterthought(clause, around) and answers.first() is not some(:answer(:no, _)))
    or (around.follows_an_offer and clause.opening is :but and answers.is_empty())
}

fn is_an_afterthought(clause: Clause, around: Surroundings) -> Bool {
  around.follows_an_offer and (around.mood is :apologetic or clause.words.first() == :apology)
}

// In "yes to 1, if needed I can do 2", the condition could go with either shift.
fn has_floating_condition(clause: Clause) -> Bool {
  at = clause.words.find_where(word => word.is_condition()) else return false
  opens_sentence = at == 0 and clause.opening is :sentence
  not opens_sentence and not clause.words[..at].any(word => word.names_shifts() or word is :rest)
}

// "Friday if it's mornings" turns down Friday's other shifts. A shift that was picked by its number
// isn't turned down, since the condition may be meant for something else in the list.
fn ruled_out_by_condition(part: Part, offer: Offer) -> Set<Int> {
  if part.period is some(period)
      and part.target is some(target)
      and target.by_number.is_empty()
      and not target.is_unnamed
      and not target.is_rest {
    target.by_group.intersection(in_period(offer, period, :outside))
  } else {
    Set()
  }
}

// The offer asks for numbers, so shifts with no answer are a yes. But they may also be the end of
// an earlier refusal, an exception ("all of them but 2") or a regret ("2, sorry").
fn implies_yes(clause: Clause, part_count: Size, around: Surroundings) -> Bool {
  if around.follows_a_goodbye and may_continue_a_goodbye(clause) { return false }
  is_regret = part_count == 1 and (clause.words.has(:apology) or around.is_before_an_apology)

  not is_regret and match around.mood {
    :neutral => true
    :willing => clause.opening is not :but or clause.words.first() == :any_one
    :refusing => clause.opening is :but and not is_an_addition(clause)
    :apologetic => clause.words.first() == :only
    :doubtful => false
  }
}

// "I'm away Thursday, but also Friday" refuses both.
fn is_an_addition(clause: Clause) -> Bool {
  clause.words.first() == :also or clause.words.has(:too)
}

// The end of "see you Thursday, Saturday too" or "see you weekdays but Friday" isn't a yes.
fn may_continue_a_goodbye(clause: Clause) -> Bool {
  is_attached = clause.opening is :comma or clause.words.first() == :also
  has_group = clause.words.any(word => word.names_a_group() or word.is_quantifier())
  clause.opening is :but or (is_attached and has_group)
}

// What an answer with no shifts covers. It's none if the answer adds nothing, as in "Yes, 1 and 3".
fn implied_target(answer: Answer, around: Surroundings, survey: Survey, offer: Offer) -> Target?
    fails Reason {
  whole_offer = Target { by_group: offer.numbers() }
  match answer {
    :yes if survey.first_offer is not none => none
    :maybe if survey.first_offer is not none => Target {}
    // If the only shift is on Saturday, "Yes, I can do Sunday" isn't a yes to it.
    :yes | :maybe if offer.shifts.size == 1 and not survey.names_other_shifts => whole_offer
    :yes | :maybe => fail Reason.which_shift
    :no if not survey.names_shifts => whole_offer
    :no if survey.opens_with_a_refusal and not around.follows_an_offer => none
    // It may take back what came before, as in "1, no, 2".
    :no => fail Reason.ambiguous
  }
}
