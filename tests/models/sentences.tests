// Writes replies whose meaning is known, and compares what's read with what was meant. The model
// comes from the spec's words, and uses none of the library's code.

import /shifts { read_reply }
import /tests/helpers/outcomes { clauses_set_aside, outcome }
import /tests/helpers/phrasing { pick_index }
import /tests/helpers/samples { Slot, offer_of, share_an_hour, week }

type Kind = yes | no | conditional | either_or | question | unknown
type Style = Int where 0 <= it <= 3

// Ways to name the shifts of the sample week. The first five are its numbers.
table Name         | text: Str          | first: Int | last: Int {
  one              | "1"                | 1          | 1
  two              | "2"                | 2          | 2
  three            | "3"                | 3          | 3
  four             | "shift 4"          | 4          | 4
  five             | "#5"               | 5          | 5
  friday           | "Friday"           | 2          | 2
  saturday         | "Sat"              | 4          | 5
  thursday_evening | "Thursday evening" | 3          | 3
  sixteenth        | "16 Jan"           | 4          | 5
}

data Meant { kind: Kind, style: Style, name: Name, other: Name? }

fn Meant.names(self) -> List<Name> {
  if @other is some(other) { [@name, other] } else { [@name] }
}

fn Meant.covers(self, number: Int) -> Bool {
  @names().any(name => name.first <= number <= name.last)
}

table wordings(kind: Kind) -> [Str; 4] {
  :yes         => ["yes to _", "I can do _", "_ would be great", "_ yes"]
  :no          => ["not _", "I can't make _", "_ won't work", "no to _"]
  :conditional => ["_ if needed", "maybe _", "yes to _ if I get a ride", "not _ unless needed"]
  :either_or   => ["yes to _", "I can do either _", "_ would be great", "count me in for _"]
  :question    => ["_?", "yes to _?", "not _?", "_ if needed?"]
  :unknown     => ["_ clashes with choir", "_ if my car is fixed", "yes to _ zzz", "not _ zzz"]
}

fn Meant.text(self) -> Text {
  // An either-or needs two names, even if they're the same.
  var names = @names()
  if @kind is :either_or and @other is none { names.push(@name) }
  list = names.map(name => "{name.text}").join(if @kind is :either_or { " or " } else { " and " })
  wordings(@kind)[@style].replace("_", list)
}

fn model(reply: [Meant], number: Int) -> Str { mark_in(reply, number, is_held(reply)) }

fn mark_in(reply: [Meant], number: Int, is_held_up: Bool) -> Str {
  mark = mark_for(Set.of(reply.filter(meant => meant.covers(number)).map(meant => meant.kind)))
  if is_held_up and mark is not "-" | "N" { "?" } else { mark }
}

// Whether some sentence holds up every yes.
fn is_held(reply: [Meant]) -> Bool {
  reply.any(meant => meant.kind is :unknown) or positions(reply).any(at => is_a_count(reply, at))
}

fn positions(reply: [Meant]) -> List<Int> { List.filled_by(reply.size, at => at) }

// No list here has more than two names, so only a lone 2 can count one.
fn is_a_count(reply: [Meant], at: Int) -> Bool {
  [first, next, ..] = reply[at..] else return false
  first.offered_count() == 1 and first.name is :two and next.offered_count() == 2
}

fn Meant.offered_count(self) -> Int {
  match @kind {
    :no | :unknown => 0
    :question if @text().starts_with("not") => 0
    :either_or => 2
    else => @names().size
  }
}

// The reason for each sentence that's set aside.
fn reasons(reply: [Meant]) -> Text {
  positions(reply)
    .map(at => match reply[at].kind {
      :question => " question"
      :unknown => " unknown_words"
      _ if is_a_count(reply, at) => " which_shift"
      else => ""
    })
    .join("")
}

// Most long replies have an unknown word, which would leave nothing to book.
fn with_and_without_unknown_words(reply: [Meant]) -> List<List<Meant>> {
  [copy reply, reply.filter(meant => meant.kind is not :unknown)]
}

fn mark_for(kinds: Set<Kind>) -> Str {
  if kinds.is_empty() { return "-" }
  if kinds.has(:question) or kinds.has(:unknown) { return "?" }
  if kinds.has(:no) {
    return if kinds.size == 1 { "N" } else { "X" }
  }

  if kinds.has(:conditional) { return "C" }
  if kinds.has(:either_or) { "E" } else { "Y" }
}

test "separate sentences about numbered shifts are read exactly as meant" (drawn: List<Meant>) {
  all = drawn.filter(meant => meant.names().all(name => Int(name) < 5))
  for reply in with_and_without_unknown_words(all) {
    text = reply.map(meant => meant.text()).join(". ")
    marks = [1, 2, 3, 4, 5].map(number => "{model(reply, number)}").join("")
    expect (text, outcome(week(), text)) == (text, marks + reasons(reply))
  }
}

table Joint   | text: Str {
  full_stop   | ". "
  comma       | ", "
  line        | "\n"
  but         | " but "
  conjunction | " and "
}

// Run-on wording may be set aside, but it mustn't book or mention what the volunteer didn't.
test "however they're joined, only what was meant is booked" (joined: List<(Meant, Joint)>) {
  reply = joined.map(((meant, _)) => meant)
  text = joined.map(((meant, joint)) => "{meant.text()}{joint.text}").join("")
  marks = outcome(week(), text)

  // The rule on counts is left out, since these sentences needn't be clauses.
  is_held_up = reply.any(meant => meant.kind is :unknown)
  for number in 1..=5 {
    mark = marks[number - 1..number]
    if mark == "Y" {
      expect (text, mark_in(reply, number, is_held_up)) == (text, "Y")
    }

    expect (text, mark == "-") == (text, model(reply, number) == "-")
  }
}

test "a goodbye adds nothing, or holds up just the shifts that it names" (
  drawn: List<Meant>,
  day: Name,
  position: u8,
) {
  if Int(day) < 5 { return }
  reply = drawn.first_items(3).filter(meant => meant.names().all(name => Int(name) < 5))
  at = pick_index(reply.size + 1, position)

  // The goodbye may come between a number and the list that it would count.
  halves = [copy reply[..at], copy reply[at..]]
  is_held_up = halves.any(half => is_held(half))
  is_expected = halves.any(half => positions(half).any(it => {
    half[it].kind is :yes | :conditional | :either_or
      and not is_a_count(half, it)
      and half[it].names().any(name => day.first <= name.first <= day.last)
  }))

  var sentences = reply.map(meant => meant.text())
  sentences.insert(at, "See you {day.text}")
  text = sentences.join(". ")

  marks = [1, 2, 3, 4, 5].map(number => {
    is_in_doubt = not is_expected and day.first <= number <= day.last
    if is_in_doubt { "?" } else { "{mark_in(reply, number, is_held_up)}" }
  })

  is_set_aside = clauses_set_aside(week(), text).has("See you {day.text}")
  expect (text, outcome(week(), text)[..5], is_set_aside) == (text, marks.join(""), not is_expected)
}

const numbers: List<Int> = [1, 2, 3, 4, 5]

fn clash(slots: [Slot], a: Int, b: Int) -> Bool {
  a != b and share_an_hour(slots[a - 1], slots[b - 1])
}

fn model_with_clashes(reply: [Meant], slots: [Slot], number: Int) -> Str {
  yeses = numbers.filter(it => model(reply, it) == "Y")
  booked = yeses.filter(it => not yeses.any(other => clash(slots, it, other)))

  match model(reply, number) {
    "Y" if not booked.has(number) => "E"
    "E" if booked.any(other => clash(slots, number, other)) => "X"
    mark => mark
  }
}

// Two open shifts share a list only if a chain of either-ors and clashes leads from one to the
// other.
fn model_choices(reply: [Meant], slots: [Slot]) -> List<List<Int>> {
  open = numbers.filter(it => model_with_clashes(reply, slots, it) == "E")
  either_ors = reply.filter(meant => meant.kind is :either_or)

  var lists = List<List<Int>>()
  for start in open {
    var list: List<Int> = [start]
    for _ in open {
      list = open.filter(a => list.any(b => {
        a == b or clash(slots, a, b) or either_ors.any(meant => meant.covers(a) and meant.covers(b))
      }))
    }

    lists.push_unique(list)
  }

  lists
}

test "numbered shifts are read exactly as meant, in any offer" (
  slots: [Slot; 5],
  drawn: List<Meant>,
) {
  all = drawn.filter(meant => meant.names().all(name => Int(name) < 5))

  // Most long replies cast doubt on every shift, and would leave little to choose from.
  firm = all.filter(meant => meant.kind is :yes | :either_or)
  for reply in with_and_without_unknown_words(all) + [firm] {
    text = reply.map(meant => meant.text()).join(". ")
    marks = numbers.map(number => "{model_with_clashes(reply, slots, number)}").join("")

    expect (text, outcome(offer_of(slots), text)) == (text, marks + reasons(reply))
    expect (text, read_reply(offer_of(slots), text).choices.sorted())
      == (text, model_choices(reply, slots))
  }
}

// The shifts that a name stands for in a drawn offer.
fn Name.numbers_in(self, slots: [Slot]) -> List<Int> {
  numbers.filter(number => {
    Slot { day, hours } = slots[number - 1]
    match self {
      :one | :two | :three | :four | :five => number == @first
      :friday => day.weekday == "Friday"
      :saturday => day.weekday == "Saturday"
      :thursday_evening => day is :thursday and hours.first >= 17
      :sixteenth => day.date == 16
    }
  })
}

// A sentence is as unclear as a question if it names a day that has no shifts, or that comes twice.
fn Meant.kind_in(self, slots: [Slot]) -> Kind {
  is_clear =
    @names().all(name => Set.of(name.numbers_in(slots).map(it => slots[it - 1].day)).size == 1)
  if is_clear { @kind } else { :question }
}

test "only what was meant is booked or left to pick, in any offer" (
  slots: [Slot; 5],
  joined: List<(Meant, Joint)>,
) {
  reply = joined.map(((meant, _)) => meant)
  text = joined.map(((meant, joint)) => "{meant.text()}{joint.text}").join("")
  marks = outcome(offer_of(slots), text)

  // If Thursday has no evening shift, the volunteer may have mistaken the time.
  is_thursday_in_doubt =
    text.contains("Thursday") and Name.thursday_evening.numbers_in(slots).is_empty()

  for number in numbers {
    about = reply.filter(meant => meant.names().any(name => name.numbers_in(slots).has(number)))
    meant = mark_for(Set.of(about.map(it => it.kind_in(slots))))
    mark = marks[number - 1..number]

    if mark == "Y" { expect (text, number, meant) == (text, number, "Y") }
    if mark == "E" {
      expect (text, number, meant is "Y" | "E") == (text, number, true)
    }

    is_mentioned = meant != "-" or (is_thursday_in_doubt and slots[number - 1].day is :thursday)
    expect (text, number, mark != "-") == (text, number, is_mentioned)
  }
}
