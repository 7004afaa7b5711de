// Lists the shifts that the scheduler may pick from. It books without asking anyone, so any one
// shift from each list has to be safe, whatever it picks from the others.

import ./clashes { overlapping }
import ./decide { Statement, Status }
import ./offer { Shift }

pub fn choices_of(statements: [Statement], statuses: [Status], shifts: [Shift]) -> List<List<Int>> {
  require statuses.size == shifts.size

  var open = Set<Int>(), clashes = List<Set<Int>>()
  for index, shift in shifts {
    if statuses[index] is not :choice { continue }
    open.add(index + 1)
    clashes.push(overlapping(shift, :choice, statuses, shifts))
  }

  either_ors =
    statements.filter(said => said.stance is :choice).map(said => said.shifts.intersection(open))
  merged(either_ors + clashes).map(choice => choice.keys().sorted())
}

// Joins the groups that share a shift, since a pick from one could also be a second from the other.
fn merged(groups: [Set<Int>]) -> List<Set<Int>> {
  var kept = List<Set<Int>>()
  for group in groups {
    if group.is_empty() or kept.any(other => other.has_all(group)) { continue }

    var joined = copy group
    for other in kept {
      if other.has_any(group) { joined.add_all(other) }
    }

    kept.retain(other => not other.has_any(group))
    kept.push(joined)
  }

  kept
}
