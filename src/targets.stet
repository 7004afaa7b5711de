// Works out which shifts a list such as "1, 2 and 4" names.

import ./cursor { Cursor }
import ./decide { Reason }
import ./offer { Offer }

pub data Target { shifts: Set<Int> }

pub fn read_target(edit cursor: Cursor, offer: Offer) -> Target fails Reason {
  var shifts = Set<Int>()
  loop {
    shifts.add(read_number(edit cursor, offer))

    joiners = cursor.joiners()
    if not cursor.sees_shifts(joiners.size) { break }
    cursor.advance(joiners.size)
  }

  Target { shifts }
}

// The noun has to come first, since "2 shifts" is a count.
fn read_number(edit cursor: Cursor, offer: Offer) -> Int fails Reason {
  while cursor.peek() is some(:noun) { cursor.advance() }
  some(:number(number)) = cursor.peek() else fail Reason.which_shift
  if not offer.has(number) { fail Reason.not_offered }

  cursor.advance()
  number
}
