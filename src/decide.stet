// Weighs all that a reply says about a shift, and decides it. Nothing here depends on wording, or
// on the order in which things were said.

import ./span { Span }

// Why a clause was set aside for the coordinator.
pub type Reason =
  | unknown_words
  | question
  // It names a shift that the offer doesn't have.
  | not_offered
  // It could be about one shift or another.
  | which_shift
  // Its words are known, but could be put together in more than one way.
  | ambiguous

// A choice offers at most one of its shifts. A condition is a yes with an "if" or a "maybe".
pub type Stance = yes | no | choice | condition | unclear(Reason)

// One thing that a reply says, about the shifts with these numbers.
pub data Statement {
  stance: Stance,
  shifts: Set<Int>,
  phrase: Span,
  // Whether it also bears on every shift that's offered elsewhere in the reply, as "if needed" or
  // "just kidding" does. This only counts for a condition or an unclear statement.
  is_open_ended: Bool = false,
}

pub type Status =
  // The reply doesn't mention the shift.
  | unanswered
  // This is the only status that books a shift.
  | accepted
  | declined
  // It's one of several, of which at most one may be booked.
  | choice
  | conditional
  // The reply says both yes and no, or makes it a choice and books another shift at the same time.
  | contradicted
  // It depends on a clause that was set aside.
  | unclear

// Someone said yes to the shift, and nothing that they said takes away from that.
pub spec fn is_plain_yes(statements: [Statement], number: Int) -> Bool {
  (any said in statements { said.stance is :yes and said.shifts.has(number) })
    and every said in statements {
      match said.stance {
        :yes => true
        :no | :choice => not said.shifts.has(number)
        :condition | :unclear(_) => not said.shifts.has(number) and not said.is_open_ended
      }
    }
}

// Someone offered the shift, outright or as a choice, and nothing casts doubt on that.
pub spec fn is_firm_offer(statements: [Statement], number: Int) -> Bool {
  (any said in statements { said.stance is :yes | :choice and said.shifts.has(number) })
    and every said in statements {
      match said.stance {
        :yes | :choice => true
        :no => not said.shifts.has(number)
        :condition | :unclear(_) => not said.shifts.has(number) and not said.is_open_ended
      }
    }
}

pub spec fn is_set_aside(statements: [Statement], phrase: Span) -> Bool {
  any said in statements { said.stance is :unclear(_) and said.phrase == phrase }
}

// Something unclear holds up every yes.
pub spec fn is_held_up(statements: [Statement]) -> Bool {
  any said in statements { said.stance is :unclear(_) and said.is_open_ended }
}

pub fn status_of(statements: [Statement], number: Int) -> Status {
  claim (result is :accepted) == is_plain_yes(statements, number)
  claim (result is :accepted | :choice) == is_firm_offer(statements, number)
  claim (result is :unanswered) == every said in statements { not said.shifts.has(number) }
  claim (result is :declined)
    == (result is not :unanswered
      and every said in statements { said.stance is :no or not said.shifts.has(number) })

  is_refused = statements.any(said => said.stance is :no and said.shifts.has(number))
  if not is_offered(statements, number) {
    return if is_refused { :declined } else { :unanswered }
  }

  if statements.any(said => said.stance is :unclear(_) and said.bears_on(number)) {
    :unclear
  } else if is_refused {
    :contradicted
  } else if statements.any(said => said.stance is :condition and said.bears_on(number)) {
    :conditional
  } else if statements.any(said => said.stance is :choice and said.shifts.has(number)) {
    :choice
  } else {
    :accepted
  }
}

// Whether the volunteer might work the shift: something other than a no names it.
fn is_offered(statements: [Statement], number: Int) -> Bool {
  statements.any(said => said.stance is not :no and said.shifts.has(number))
}

fn Statement.bears_on(self, number: Int) -> Bool {
  @shifts.has(number) or (@is_open_ended and @stance is :condition | :unclear(_))
}

// The clauses that led to a shift's status. Its rivals are the accepted shifts that ruled it out.
pub fn phrases_about(statements: [Statement], number: Int, rivals: Set<Int> = Set()) -> List<Span> {
  offered = is_offered(statements, number)
  relevant = statements.filter(said => {
    said.shifts.has(number)
      or (offered and said.bears_on(number))
      or rivals.any(rival => said.shifts.has(rival))
  })

  Set.of(relevant.map(said => said.phrase)).keys().sorted_by(phrase => phrase.start)
}
