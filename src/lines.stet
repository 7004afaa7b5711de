// Reads a reply a line at a time, since people type out a list and tick some of it.

import ./clauses { Clause }

// Takes a reply's fragments, before any are joined into lists.
pub fn lines_of(take fragments: List<Clause>) -> List<List<Clause>> {
  var lines = List<List<Clause>>()
  for fragment in take fragments {
    if not fragment.starts_a_line and edit lines.last() is some(line) {
      line.push(fragment)
    } else {
      lines.push([fragment])
    }
  }

  lines
}

// If any line is ticked, this marks those that only name shifts, since they may not be wanted.
pub fn with_blank_lines_marked(take fragments: List<Clause>) -> List<Clause> {
  if fragments.count(fragment => fragment.starts_a_line) < 2 { return fragments }

  var lines = lines_of(fragments)
  if lines.any(is_ticked) {
    for edit line in lines {
      if not line.all(has_only_names) { continue }
      for edit clause in line {
        if names_shifts(clause) { clause.has_an_unticked_line = true }
      }
    }
  }

  lines.flat_map(line => line)
}

// As "Thu yes", "Thu if needed" and "✅ Thu" are. "Not Thu" and "I can do Thu" are just sentences.
fn is_ticked(line: [Clause]) -> Bool {
  if not line.any(names_shifts) { return false }
  if line.any(clause => clause.has_a_tick_or_cross) { return true }

  var has_shifts = false, has_a_lead = false
  for clause in line {
    for at, word in clause.words {
      if word is :answer(_, side) {
        // The "not" in "2, not 3" is for the 3.
        leads_a_list =
          side is :before | :either and clause.words.get(at + 1)?.begins_target() == true
        if has_shifts and not leads_a_list { return true }
        has_a_lead = true
      }

      if word is :condition(_) and has_shifts and not has_a_lead { return true }
      has_shifts = has_shifts or word.names_shifts()
    }
  }

  false
}

// The shifts of a "see you" don't count.
fn names_shifts(clause: Clause) -> Bool {
  clause.words.first_where(word => word.names_shifts() or word is :goodbye)?.names_shifts() == true
}

// A "please" isn't an answer, but the "too" in "Friday too" repeats one.
fn has_only_names(clause: Clause) -> Bool {
  not clause.is_question and clause.words.all(word => {
    word.names_shifts() or word.is_quantifier() or word.is_joiner() or word is :courtesy | :goodbye
  })
}
