// Writes replies whose meaning is known, and compares what's read with what was meant. The model
// comes from the spec's words, and uses none of the library's code.

import ./samples { clauses_set_aside, outcome, week }

type Kind = yes | no | conditional | either_or | unknown
type Style = Int where 0 <= it <= 3

// Ways to name the shifts of the sample week. The first five are its numbers.
table Name         | text: Str          | first: Int | last: Int {
  one              | "1"                | 1          | 1
  two              | "2"                | 2          | 2
  three            | "3"                | 3          | 3
  four             | "shift 4"          | 4          | 4
  five             | "#5"               | 5          | 5
  friday           | "Friday"           | 2          | 2
  saturday         | "Sat"              | 4          | 5
  thursday_evening | "Thursday evening" | 3          | 3
  sixteenth        | "16 Jan"           | 4          | 5
}

data Meant { kind: Kind, style: Style, name: Name, other: Name? }

fn Meant.names(self) -> List<Name> {
  if @other is some(other) { [@name, other] } else { [@name] }
}

fn Meant.covers(self, number: Int) -> Bool {
  @names().any(name => name.first <= number <= name.last)
}

table wordings(kind: Kind) -> [Str; 4] {
  :yes         => ["yes to _", "I can do _", "_ would be great", "_ yes"]
  :no          => ["not _", "I can't make _", "_ won't work", "no to _"]
  :conditional => ["_ if needed", "maybe _", "yes to _ if I get a ride", "not _ unless needed"]
  :either_or   => ["yes to _", "I can do either _", "_ would be great", "count me in for _"]
  :unknown     => ["_ clashes with choir", "_ if my car is fixed", "yes to _ zzz", "not _ zzz"]
}

fn Meant.text(self) -> Text {
  // An either-or needs two names, even if they're the same.
  var names = @names()
  if @kind is :either_or and @other is none { names.push(@name) }
  list = names.map(name => "{name.text}").join(if @kind is :either_or { " or " } else { " and " })
  wordings(@kind)[@style].replace("_", list)
}

fn model(reply: [Meant], number: Int) -> Str {
  kinds = Set.of(reply.filter(meant => meant.covers(number)).map(meant => meant.kind))
  if kinds.is_empty() { return "-" }
  if kinds.has(:unknown) { return "?" }
  if kinds.has(:no) {
    return if kinds.size == 1 { "N" } else { "X" }
  }

  if kinds.has(:conditional) { return "C" }
  if kinds.has(:either_or) { "E" } else { "Y" }
}

test "separate sentences about numbered shifts are read exactly as meant" (drawn: List<Meant>) {
  reply = drawn.filter(meant => meant.names().all(name => Int(name) < 5))
  marks = [1, 2, 3, 4, 5].map(number => "{model(reply, number)}").join("")
  reasons = " unknown_words".repeat(reply.count(meant => meant.kind is :unknown))

  expect outcome(week(), reply.map(meant => meant.text()).join(". ")) == marks + reasons
}

table Joint   | text: Str {
  full_stop   | ". "
  comma       | ", "
  line        | "\n"
  but         | " but "
  conjunction | " and "
}

// Run-on wording may be set aside, but it mustn't book or mention what the volunteer didn't.
test "however they're joined, only what was meant is booked" (joined: List<(Meant, Joint)>) {
  reply = joined.map(((meant, _)) => meant)
  text = joined.map(((meant, joint)) => "{meant.text()}{joint.text}").join("")
  marks = outcome(week(), text)

  for number in 1..=5 {
    mark = marks[number - 1..number]
    if mark == "Y" { expect (text, model(reply, number)) == (text, "Y") }
    expect (text, mark == "-") == (text, model(reply, number) == "-")
  }
}

test "a goodbye adds nothing, or holds up just the shifts that it names" (
  drawn: List<Meant>,
  day: Name,
  position: u8,
) {
  if Int(day) < 5 { return }
  reply = drawn.first_items(3).filter(meant => meant.names().all(name => Int(name) < 5))
  is_expected = reply.any(meant => {
    meant.kind is :yes | :conditional | :either_or
      and meant.names().any(name => day.first <= name.first <= day.last)
  })

  var sentences = reply.map(meant => meant.text())
  sentences.insert(Int(position) % (sentences.size + 1), "See you {day.text}")
  text = sentences.join(". ")

  marks = [1, 2, 3, 4, 5].map(number => {
    if not is_expected and day.first <= number <= day.last { "?" } else { "{model(reply, number)}" }
  })

  is_set_aside = clauses_set_aside(week(), text).has("See you {day.text}")
  expect (text, outcome(week(), text)[..5], is_set_aside) == (text, marks.join(""), not is_expected)
}
