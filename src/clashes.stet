// Nobody can work two shifts at once. In this module there's one status for each shift.

import ./decide { Status }
import ./offer { Shift }

// Each shift starts before the other ends. This doesn't use the code's own arithmetic on shifts.
pub spec fn are_simultaneous(a: Shift, b: Shift) -> Bool {
  gap = (b.date.day_number() - a.date.day_number()) * 1440 + b.start - a.start
  -(b.end - b.start).floor_mod(1440) < gap < (a.end - a.start).floor_mod(1440)
}

// Takes the statuses that the reply's words give. A yes to two shifts at once is taken as a choice,
// and a yes that still stands rules out any choice of a shift at the same time.
pub fn statuses_given_clashes(as_said: [Status], shifts: [Shift]) -> List<Status> {
  require as_said.size == shifts.size

  firm = List.filled_by(shifts.size, index => match as_said[index] {
    :accepted if clashes_with_a_yes(index, as_said, shifts) => :choice
    status => status
  })

  List.filled_by(shifts.size, index => match firm[index] {
    :choice if clashes_with_a_yes(index, firm, shifts) => :contradicted
    status => status
  })
}

fn clashes_with_a_yes(index: Int, statuses: [Status], shifts: [Shift]) -> Bool {
  require statuses.size == shifts.size, 0 <= index < shifts.size

  for other, shift in shifts {
    if other != index and statuses[other] is :accepted and shift.overlaps(shifts[index]) {
      return true
    }
  }

  false
}

// The numbers of the shifts that have this status, and overlap this shift.
pub fn overlapping(shift: Shift, status: Status, statuses: [Status], shifts: [Shift]) -> Set<Int> {
  require statuses.size == shifts.size

  var numbers = Set<Int>()
  for index, other in shifts {
    if statuses[index] == status and other.overlaps(shift) { numbers.add(index + 1) }
  }

  numbers
}

// The numbers of accepted shifts that are all under way at once. If two overlap, one of them starts
// during the other, so it's enough to look at each start.
pub fn clashing_groups(statuses: [Status], shifts: [Shift]) -> List<Set<Int>> {
  require statuses.size == shifts.size
  proved require every shift in shifts { shift.start != shift.end }
  claim every group in result { has_only_clashes(group, statuses, shifts) }

  var groups = List<Set<Int>>()
  for starting in shifts {
    numbers = accepted_during(starting.begins(), statuses, shifts)
    if numbers.size < 2 { continue }

    // Each of them clashes with one of the first two.
    prove every number in numbers {
      clashes_with(number, numbers[0], statuses, shifts)
        or clashes_with(number, numbers[1], statuses, shifts)
    }

    groups.push(Set.of(numbers))
  }

  groups
}

fn accepted_during(minute: Int, statuses: [Status], shifts: [Shift]) -> List<Int> {
  require statuses.size == shifts.size
  claim result.size < 2 or result[0] != result[1]
  claim every number in result {
    1 <= number <= shifts.size
      and statuses[number - 1] is :accepted
      and shifts[number - 1].is_under_way(minute)
  }

  var numbers = List<Int>()
  for index, shift in shifts {
    if statuses[index] is :accepted and shift.is_under_way(minute) { numbers.push(index + 1) }
  }

  numbers
}

spec fn has_only_clashes(group: Set<Int>, statuses: [Status], shifts: [Shift]) -> Bool {
  every number in 1..=shifts.size {
    not group.has(number)
      or any other in 1..=shifts.size { clashes_with(number, other, statuses, shifts) }
  }
}

spec fn clashes_with(number: Int, other: Int, statuses: [Status], shifts: [Shift]) -> Bool {
  number != other
    and statuses.get(number - 1) is some(:accepted)
    and statuses.get(other - 1) is some(:accepted)
    and shifts.get(number - 1) is some(a)
    and shifts.get(other - 1) is some(b)
    and are_simultaneous(b, a)
}
