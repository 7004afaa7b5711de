// Writes the text that tells a volunteer how their reply was read.

import ./decide { Status }
import ./messages { is_under_booked, lines_read_back, number_on, read_apart, told_booked }
import ./offer { Offer }

// Each shift that has an answer is listed once, under the heading for its status.
table Section | heading: Str {
  booked      | "You're booked for:"
  choosing    | "Not booked yet, we'll choose from:"
  waiting     | "Not booked yet, as it's a maybe:"
  checking    | "Not booked yet, we'll check with you:"
  declined    | "Not this time:"
}

table section_for(status: Status) -> Section? {
  :accepted                 => :booked
  :choice                   => :choosing
  :conditional              => :waiting
  :contradicted or :unclear => :checking
  :declined                 => :declined
  :unanswered               => none
}

pub spec fn accepted_numbers(statuses: [Status]) -> [Int] {
  range_list(1, statuses.size + 1).filter(number => statuses.get(number - 1) is some(:accepted))
}

pub fn confirmation(
  offer: Offer,
  statuses: [Status],
  choices: [List<Int>],
  set_aside: [Text],
) -> Text {
  claim told_booked(result.parts('\n')) == accepted_numbers(statuses)
  claim every line in result.parts('\n') {
    if number_on(line) is some(number) { offer.has(number) and line == offer.line(number) }
  }

  var lines: List<Text> = ["Thanks!"]
  for at, section in Section.all {
    invariant told_booked(lines) == if at > 0 { accepted_numbers(statuses) } else { [] }
    invariant every line in lines {
      if number_on(line) is some(number) { offer.has(number) and line == offer.line(number) }
    }

    listed = section_lines(section, offer, statuses)
    proof read_apart(lines, listed)
    lines.extend(listed)
  }

  notes = notes_on(choices, set_aside)
  proof read_apart(lines, notes)
  lines.extend(notes)

  if lines.size == 1 {
    lines = ["Thanks! We didn't see an answer, so you're not booked. {offer.request()}"]
  }

  proof lines_read_back(lines)
  lines.join("\n")
}

// A section with no shifts has no heading either.
fn section_lines(section: Section, offer: Offer, statuses: [Status]) -> List<Text> {
  claim told_booked(result) == if section is :booked { accepted_numbers(statuses) } else { [] }
  claim result.is_empty() or number_on(result[0]) is none
  claim every line in result { not line.has('\n') }
  claim every line in result {
    if number_on(line) is some(number) { offer.has(number) and line == offer.line(number) }
  }

  var lines: List<Text> = [section.heading]
  for index, status in statuses {
    invariant is_under_booked(lines) == (section is :booked)
    invariant told_booked(lines)
      == if section is :booked {
        range_list(1, index + 1).filter(number => statuses.get(number - 1) is some(:accepted))
      } else {
        []
      }

    invariant every line in lines {
      if number_on(line) is some(number) { offer.has(number) and line == offer.line(number) }
    }

    if section_for(status) == section { lines.push(offer.line(index + 1)) }
  }

  if lines.size == 1 { [] } else { lines }
}

fn notes_on(choices: [List<Int>], set_aside: [Text]) -> List<Text> {
  claim every line in result { number_on(line) is none and not line.has('\n') }
  claim told_booked(result) == []

  var lines = List<Text>()
  for choice in choices {
    if choice.size > 1 {
      lines.push("We'll book at most one of {numbers_text(choice)}.")
    }
  }

  for phrase in set_aside {
    lines.push("Our coordinator will read: \"{on_one_line(phrase)}\"")
  }

  lines
}

// As in "1, 2 and 4".
fn numbers_text(numbers: [Int]) -> Text {
  require numbers.size > 1
  claim not result.has('\n')

  last = numbers.size - 1
  "{numbers[..last].map(number => "{number}").join(", ")} and {numbers[last]}"
}

// A quote that kept its line breaks could pass for a line of ours.
fn on_one_line(phrase: Str) -> Text {
  claim not result.has('\n')

  var line = "", is_after_gap = false
  for char in phrase.chars {
    is_gap = char.is_space() or char.is_unsafe_to_print()
    if not is_gap {
      if is_after_gap and not line.is_empty() { line.push(' ') }
      line.push_char(char)
    }

    is_after_gap = is_gap
  }

  line
}
