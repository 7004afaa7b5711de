// Lists the shifts that the scheduler may pick from. It books without asking anyone, so any one
// shift from each list has to be safe, whatever it picks from the others.

import ./clashes { are_simultaneous, overlapping }
import ./decide { Statement, Status }
import ./offer { Shift }

pub spec fn is_listed(choices: [List<Int>], number: Int) -> Bool {
  any choice in choices { choice.has(number) }
}

// Whether one list has the first shift and another has the second, so that both could be picked.
pub spec fn are_listed_apart(choices: [List<Int>], first: Int, second: Int) -> Bool {
  any i in 0..choices.size {
    any j in 0..choices.size { i != j and choices[i].has(first) and choices[j].has(second) }
  }
}

pub fn choices_of(statements: [Statement], statuses: [Status], shifts: [Shift]) -> List<List<Int>> {
  require statuses.size == shifts.size
  proved require every shift in shifts { shift.start != shift.end }
  claim every choice in result {
    not choice.is_empty() and every number in choice { 1 <= number <= shifts.size }
  }

  claim every i in 0..shifts.size { is_listed(result, i + 1) == (statuses[i] is :choice) }

  claim every said in statements {
    if said.stance is :choice {
      every a in said.shifts {
        every b in said.shifts { not are_listed_apart(result, a, b) }
      }
    }
  }

  claim every i in 0..shifts.size {
    every j in 0..shifts.size {
      if are_simultaneous(shifts[i], shifts[j]) { not are_listed_apart(result, i + 1, j + 1) }
    }
  }

  groups = exclusive_groups(statements, statuses, shifts)
  joined = merged(groups)
  choices = joined.map(group => in_order(group))

  prove every k in 0..joined.size {
    every number: Int { choices[k].has(number) == joined[k].has(number) }
  }

  prove every group in groups {
    every a in group {
      is_listed(choices, a) and every b in group { not are_listed_apart(choices, a, b) }
    }
  }

  prove every choice in choices {
    every number in choice { is_open(number, statuses) }
  }

  choices
}

spec fn is_open(number: Int, statuses: [Status]) -> Bool {
  1 <= number <= statuses.size and statuses[number - 1] is :choice
}

spec fn are_grouped(groups: [Set<Int>], a: Int, b: Int) -> Bool {
  any group in groups { group.has(a) and group.has(b) }
}

// What's still open of each either-or, and each open shift along with those that overlap it.
fn exclusive_groups(
  statements: [Statement],
  statuses: [Status],
  shifts: [Shift],
) -> List<Set<Int>> {
  require statuses.size == shifts.size
  proved require every shift in shifts { shift.start != shift.end }
  claim every group in result {
    every number in group { is_open(number, statuses) }
  }

  claim every said in statements {
    every a in said.shifts {
      every b in said.shifts {
        if said.stance is :choice and is_open(a, statuses) and is_open(b, statuses) {
          are_grouped(result, a, b)
        }
      }
    }
  }

  claim every i in 0..shifts.size {
    every j in 0..shifts.size {
      if statuses[i] is :choice
          and statuses[j] is :choice
          and are_simultaneous(shifts[i], shifts[j]) {
        are_grouped(result, i + 1, j + 1)
      }
    }
  }

  open = open_numbers(statuses)
  either_ors =
    statements.filter(said => said.stance is :choice).map(said => said.shifts.intersection(open))
  clashes = List.filled_by(shifts.size, index => {
    if statuses[index] is :choice {
      overlapping(shifts[index], :choice, statuses, shifts)
    } else {
      Set()
    }
  })

  prove every said in statements {
    if said.stance is :choice {
      any group in either_ors {
        every a in said.shifts { not open.has(a) or group.has(a) }
      }
    }
  }

  either_ors + clashes
}

fn open_numbers(statuses: [Status]) -> Set<Int> {
  claim every number: Int { result.has(number) == is_open(number, statuses) }

  var open = Set<Int>()
  for index, status in statuses {
    if status is :choice { open.add(index + 1) }
  }

  open
}

// Joins the groups that share a shift, since a pick from one could also be a second from the other.
fn merged(groups: [Set<Int>]) -> List<Set<Int>> {
  claim are_disjoint(result)
  claim every group in groups { is_within_one(group, result) }
  claim every joined in result { is_drawn_from(joined, groups) }

  var kept = List<Set<Int>>()
  for at, group in groups {
    invariant every done in groups[..at] { is_within_one(done, kept) }

    if group.is_empty() or kept.any(other => other.has_all(group)) { continue }
    kept = with_group(kept, group)
  }

  kept
}

fn with_group(kept: [Set<Int>], group: Set<Int>) -> List<Set<Int>> {
  proved require are_disjoint(kept),
    not group.is_empty(),
    every other in kept { not other.is_empty() }
  claim are_disjoint(result)
  claim is_within_one(group, result) and every other in kept { is_within_one(other, result) }
  claim every each in result {
    not each.is_empty() and every number in each {
      group.has(number) or any other in kept { other.has(number) }
    }
  }

  var joined = copy group, apart = List<Set<Int>>()
  for at, other in kept {
    invariant are_disjoint(apart)
    invariant every number in group { joined.has(number) }
    invariant every number in joined {
      group.has(number) or any i in 0..at { kept[i].has(number) }
    }

    invariant every each in apart {
      not each.is_empty() and every number in each {
        not joined.has(number) and any i in 0..at { kept[i].has(number) }
      }
    }

    invariant every i in 0..at {
      is_within_one(kept[i], apart) or every number in kept[i] { joined.has(number) }
    }

    if other.has_any(group) { joined.add_all(other) } else { apart.push(other) }
  }

  apart.push(joined)
  apart
}

fn in_order(group: Set<Int>) -> List<Int> {
  claim every number: Int { result.has(number) == group.has(number) }
  claim result.is_empty() == group.is_empty()

  group.keys().sorted()
}

spec fn are_disjoint(groups: [Set<Int>]) -> Bool {
  every i in 0..groups.size {
    every j in 0..groups.size {
      i == j or every number in groups[i] { not groups[j].has(number) }
    }
  }
}

spec fn is_within_one(group: Set<Int>, groups: [Set<Int>]) -> Bool {
  group.is_empty() or any whole in groups {
    every number in group { whole.has(number) }
  }
}

spec fn is_drawn_from(joined: Set<Int>, groups: [Set<Int>]) -> Bool {
  not joined.is_empty() and every number in joined {
    any group in groups { group.has(number) }
  }
}
