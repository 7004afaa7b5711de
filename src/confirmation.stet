// Writes the text that tells a volunteer how their reply was read.

import unicode
import ./decide { Status }
import ./offer { Offer }

// Each shift that has an answer is listed once, under the heading for its status.
table Section | heading: Str {
  booked      | "You're booked for:"
  choosing    | "Not booked yet, we'll choose from:"
  waiting     | "Not booked yet, as it's a maybe:"
  checking    | "Not booked yet, we'll check with you:"
  declined    | "Not this time:"
}

table section_for(status: Status) -> Section? {
  :accepted                 => :booked
  :choice                   => :choosing
  :conditional              => :waiting
  :contradicted or :unclear => :checking
  :declined                 => :declined
  :unanswered               => none
}

pub fn confirmation(
  offer: Offer,
  statuses: [Status],
  choices: [List<Int>],
  set_aside: [Text],
) -> Text {
  var lines = List<Text>()
  for section in Section.all {
    var listed = List<Text>()
    for index, status in statuses {
      if section_for(status) == section { listed.push(offer.line(index + 1)) }
    }

    if not listed.is_empty() { lines.push(section.heading) }
    lines.extend(listed)
  }

  for choice in choices {
    if choice.size > 1 {
      lines.push("We'll book at most one of {numbers_text(choice)}.")
    }
  }

  for phrase in set_aside {
    lines.push("Our coordinator will read: \"{on_one_line(phrase)}\"")
  }

  if lines.is_empty() {
    return "Thanks! We didn't see an answer, so you're not booked. {offer.request()}"
  }

  "Thanks!\n{lines.join("\n")}"
}

// As in "1, 2 and 4".
fn numbers_text(numbers: [Int]) -> Text {
  require numbers.size > 1

  last = numbers.size - 1
  "{numbers[..last].map(number => "{number}").join(", ")} and {numbers[last]}"
}

// A quote that kept its line breaks could pass for a line of ours.
fn on_one_line(phrase: Str) -> Text {
  pieces = unicode.split_where(phrase, char => char.is_space() or char.is_unsafe_to_print())
  pieces.filter(piece => not piece.is_empty()).join(" ")
}
