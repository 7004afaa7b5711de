// Nobody can work two shifts at once. In this module there's one status for each shift.

import ./decide { Status }
import ./offer { Shift }

// On the clock, each shift starts before the other ends. This doesn't use the code's own arithmetic
// on shifts.
pub spec fn are_simultaneous(a: Shift, b: Shift) -> Bool {
  gap = (b.date.day_number() - a.date.day_number()) * 1440 + b.start - a.start
  -(b.end - b.start).floor_mod(1440) < gap < (a.end - a.start).floor_mod(1440)
}

// Both shifts are really under way at some moment, whatever their clocks show.
pub spec fn share_a_moment(a: Shift, b: Shift) -> Bool {
  max(real_start(a), real_start(b)) < min(real_end(a), real_end(b))
}

pub spec fn is_a_hidden_overlap(a: Shift, b: Shift) -> Bool {
  share_a_moment(a, b) and not are_simultaneous(a, b)
}

pub spec fn has_a_hidden_overlap(shifts: [Shift]) -> Bool {
  any j in 0..shifts.size {
    any i in 0..j { is_a_hidden_overlap(shifts[i], shifts[j]) }
  }
}

// These two count seconds from 1970 in UTC.
spec fn real_start(shift: Shift) -> Int {
  shift.date.day_number() * 86_400 + shift.start * 60 - shift.start_offset
}

spec fn real_end(shift: Shift) -> Int {
  minutes = shift.start + (shift.end - shift.start).floor_mod(1440)
  shift.date.day_number() * 86_400 + minutes * 60 - shift.end_offset
}

// Whether a different shift at the same time is accepted.
pub spec fn is_blocked(index: Int, statuses: [Status], shifts: [Shift]) -> Bool {
  any other in 0..shifts.size {
    other != index
      and statuses[other] is :accepted
      and are_simultaneous(shifts[other], shifts[index])
  }
}

// Takes the statuses that the reply's words give. A yes to two shifts at once is taken as a choice,
// and a yes that still stands rules out any choice of a shift at the same time.
pub fn statuses_given_clashes(as_said: [Status], shifts: [Shift]) -> List<Status> {
  require as_said.size == shifts.size
  proved require every shift in shifts { shift.start != shift.end }
  claim result.size == shifts.size
  claim every i in 0..shifts.size {
    result[i] == match as_said[i] {
      :accepted if is_blocked(i, as_said, shifts) => :choice
      :choice if is_blocked(i, result, shifts) => :contradicted
      status => status
    }
  }

  claim every i in 0..shifts.size {
    if result[i] is :accepted | :choice { not is_blocked(i, result, shifts) }
  }

  firm = List.filled_by(shifts.size, index => match as_said[index] {
    :accepted if clashes_with_a_yes(index, as_said, shifts) => :choice
    status => status
  })

  List.filled_by(shifts.size, index => match firm[index] {
    :choice if clashes_with_a_yes(index, firm, shifts) => :contradicted
    status => status
  })
}

fn clashes_with_a_yes(index: Int, statuses: [Status], shifts: [Shift]) -> Bool {
  require statuses.size == shifts.size, 0 <= index < shifts.size
  proved require every shift in shifts { shift.start != shift.end }
  claim result == is_blocked(index, statuses, shifts)

  for other, shift in shifts {
    if other != index and statuses[other] is :accepted and shift.overlaps(shifts[index]) {
      return true
    }
  }

  false
}

// The numbers of the shifts that have this status, and overlap this shift.
pub fn overlapping(shift: Shift, status: Status, statuses: [Status], shifts: [Shift]) -> Set<Int> {
  require statuses.size == shifts.size
  proved require shift.start != shift.end, every other in shifts { other.start != other.end }
  claim every number in result { 1 <= number <= shifts.size }
  claim every i in 0..shifts.size {
    result.has(i + 1) == (statuses[i] == status and are_simultaneous(shifts[i], shift))
  }

  var numbers = Set<Int>()
  for index, other in shifts {
    if statuses[index] == status and other.overlaps(shift) { numbers.add(index + 1) }
  }

  numbers
}
