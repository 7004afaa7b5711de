// Nobody can work two shifts at once, so a yes to both of them is taken as a choice. In this module
// the statuses are those that the reply's words give, with one for each shift.

import ./decide { Status }
import ./offer { Shift }

// Each shift starts before the other ends. This doesn't use the code's own arithmetic on shifts.
pub spec fn are_simultaneous(a: Shift, b: Shift) -> Bool {
  gap = (b.date.day_number() - a.date.day_number()) * 1440 + b.start - a.start
  -(b.end - b.start).floor_mod(1440) < gap < (a.end - a.start).floor_mod(1440)
}

pub fn status_given_clashes(statuses: [Status], shifts: [Shift], index: Int) -> Status {
  require statuses.size == shifts.size, 0 <= index < shifts.size
  proved require every shift in shifts { shift.start != shift.end }
  claim result == statuses[index] or (statuses[index] is :accepted and result is :choice)
  claim (result is :accepted)
    == (statuses[index] is :accepted and every other in 0..shifts.size {
      other == index
        or statuses[other] is not :accepted
        or not are_simultaneous(shifts[other], shifts[index])
    })

  if statuses[index] is not :accepted { return statuses[index] }
  for other, shift in shifts {
    if other != index and statuses[other] is :accepted and shift.overlaps(shifts[index]) {
      return :choice
    }
  }

  :accepted
}

// The numbers of accepted shifts that are all under way at once. If two overlap, one of them starts
// during the other, so it's enough to look at each start.
pub fn clashing_groups(statuses: [Status], shifts: [Shift]) -> List<Set<Int>> {
  require statuses.size == shifts.size
  proved require every shift in shifts { shift.start != shift.end }
  claim every group in result { has_only_clashes(group, statuses, shifts) }

  var groups = List<Set<Int>>()
  for starting in shifts {
    numbers = accepted_during(starting.begins(), statuses, shifts)
    if numbers.size < 2 { continue }

    // Each of them clashes with one of the first two.
    prove every number in numbers {
      clashes_with(number, numbers[0], statuses, shifts)
        or clashes_with(number, numbers[1], statuses, shifts)
    }

    groups.push(Set.of(numbers))
  }

  groups
}

fn accepted_during(minute: Int, statuses: [Status], shifts: [Shift]) -> List<Int> {
  require statuses.size == shifts.size
  claim result.size < 2 or result[0] != result[1]
  claim every number in result {
    1 <= number <= shifts.size
      and statuses[number - 1] is :accepted
      and shifts[number - 1].is_under_way(minute)
  }

  var numbers = List<Int>()
  for index, shift in shifts {
    if statuses[index] is :accepted and shift.is_under_way(minute) { numbers.push(index + 1) }
  }

  numbers
}

spec fn has_only_clashes(group: Set<Int>, statuses: [Status], shifts: [Shift]) -> Bool {
  every number in 1..=shifts.size {
    not group.has(number)
      or any other in 1..=shifts.size { clashes_with(number, other, statuses, shifts) }
  }
}

spec fn clashes_with(number: Int, other: Int, statuses: [Status], shifts: [Shift]) -> Bool {
  number != other
    and statuses.get(number - 1) is some(:accepted)
    and statuses.get(other - 1) is some(:accepted)
    and shifts.get(number - 1) is some(a)
    and shifts.get(other - 1) is some(b)
    and are_simultaneous(b, a)
}
