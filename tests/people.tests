// A listed name that greets someone or signs the reply is a courtesy.

import /shifts { read_reply }
import /src/offer { Shift }
import ./helpers/outcomes { clauses_set_aside, needs_the_coordinator, outcome, reading_of }
import ./helpers/phrasing { jumbles, pick_from, pick_index, pick_phrase, pick_words }
import ./helpers/samples { Slots, long_week, offer_of, sarah_and_dave, shift_on }

fn with_names(reply: Str) -> Text { outcome(long_week(), reply, sarah_and_dave) }

fn confirmation_of(reply: Str) -> Text {
  read_reply(long_week(), reply, sarah_and_dave).confirmation
}

test "a greeting or a signature leaves the confirmation as it was" {
  reply = each(
    "Hi Sarah, I can do Thursday",
    "hi sarah I can do Thursday",
    "Thanks, Sarah! 2 please",
    "Thursday works for me! Thanks, Dave",
    "I can do Thursday. DAVE",
  )

  expect with_names(reply) == "-Y---"
  expect confirmation_of(reply) == confirmation_of("I can do Thursday")
}

expect confirmation_of("Hi Sarah! Thanks, Dave xx") == confirmation_of("Thanks!")

test with_names {
  "Friday please. Thanks, Dave x"            => "--Y--"
  "Friday please Dave 🙂"                    => "--Y--"
  "Good morning Sarah, 2 or 3. Cheers, Dave" => "-EE--"
  "Sorry, can't do Saturday. Dave"           => "---NN"
  "Friday if needed. Dave"                   => "--C--"
  "4) Sat 16 Jan 9am-12pm Deliveries\nDave"  => "---Y-"
  "Hi Sarah! Thanks, Dave xx"                => "-----"
  "Thank you so much Sarah, packing please"  => "--Y--"
  "Hi Sarah can do Friday"                   => "--Y--"
  "Friday - Dave"                            => "--Y--"
  "Friday (Dave)"                            => "--Y--"
  "3. Dave"                                  => "--Y--"
  "3) Dave"                                  => "--Y--"
  "Friday 😊 Dave.\r\nxx :)"                 => "--Y--"
  "Friday thanks Sarah Dave"                 => "--Y--"
  "Friday, see you then Dave"                => "--Y--"
  "Can't do Friday sorry Dave"               => "--N--"
}

// A name settles nothing that was in doubt.
test with_names {
  "Friday, Sarah?"      => "--?-- question"
  "Friday? Dave"        => "--?-- question"
  "Thanks Sarah, all"   => "----- unknown_words"
  "Friday, sorry Sarah" => "--?-- ambiguous"
}

// Any other use of a name is an unknown word.
test "a name that neither greets nor signs is read as it is with no list" {
  reply = each(
    "Dave",
    "Sarah, I can do Friday",
    "Sorry Sarah, I can do Friday",
    "Please Sarah, Friday",
    "Hi\nSarah, I can do Friday",
    "Hi Sarah's team, I can do Friday",
    "Hi Sarahs, I can do Friday",
    "Thanks, Sarah can do Friday",
    "Friday. Dave can't do Saturday",
    "Friday. Dave. Not Saturday",
    "Friday. Dave too",
    "Friday Dave",
    "Friday 👍🏽 Dave",
    "Friday and Dave",
    "Friday + Dave",
    "Friday & Dave",
    "Friday / Dave",
    "Friday, not Dave",
  )

  expect read_reply(long_week(), reply, sarah_and_dave) == read_reply(long_week(), reply)
  expect with_names(reply).contains("unknown_words")
}

expect with_names("Hi Sarah, I can do Thursday. Bob") == "-?--- unknown_words"
expect clauses_set_aside(long_week(), "Hi Sarah, I can do Thursday. Bob", sarah_and_dave) == ["Bob"]
expect outcome(long_week(), "Hi Sarah, I can do Thursday") == "-?--- unknown_words"
expect clauses_set_aside(long_week(), "Hi Sarah, I can do Thursday") == ["Hi Sarah"]

fn with_long_names(reply: Str) -> Text {
  outcome(long_week(), reply, [
    "Mary",
    "Mary Jo",
    "Zoë O'Neil",
    "",
    " \n",
    "Anne-Marie",
    " Rene\u{301}e\n",
    "Al Jr.",
    "Malcolm X",
  ])
}

test with_long_names {
  "Hello Mary Jo, front desk please. Zoë O'Neil" => "Y----"
  "Hello Mary, 1 please. ZOË  O’NEIL"            => "Y----"
  "1 please. Zoe\u{308} O'Neil"                  => "Y----"
  "Hi anne–marie 1 please. RENÉE"                => "Y----"
  "1 please. Al Jr."                             => "Y----"
  "1 please. Malcolm X x"                        => "Y----"
  "1 please. Zoë"                                => "?---- unknown_words"
  "1 please. Jo"                                 => "?---- unknown_words"
  "Hi Mary Joe, yes to 1"                        => "?---- unknown_words"
  "Hi Mary\nJo, yes to 1"                        => "?---- unknown_words"
}

test "a name and a task may share a word" {
  shifts = [shift_on(14, 9, 12, "Cook"), shift_on(15, 9, 12, "Mary Street")]
  reply = each("Hi, Mary Street please", "Hi Mary, 2. Sam Cook", "2 please. Mary Street")
  expect outcome(shifts, reply, ["Mary", "Sam Cook"]) == "-Y"
}

fn with_known_words(reply: Str) -> Text {
  outcome(long_week(), reply, ["Jan", "May", "Anna May", "Will", "No", "Maybe", "If", "2", "?"])
}

test with_known_words {
  "Hi Jan, 2 please. May"      => "-Y---"
  "Hi Anna May 2 please. Will" => "-Y---"
  "2. May"                     => "-Y---"
  "14. Jan"                    => "-Y---"
  "I can do 2 May"             => "----- not_offered"
  "Hi May 2 please"            => "----- not_offered"
  "Hi Jan 14 please"           => "-Y---"
  "Thanks, 2"                  => "-Y---"
  "Friday. Maybe"              => "--C--"
  "Friday. No"                 => "--?-- ambiguous"
  "Friday please?"             => "--?-- question"
  "Thanks, if Friday works"    => "--?-- unknown_words"
}

fn with_days(reply: Str) -> Text {
  outcome(long_week(), reply, ["Thu", "Sun", "Eve", "Driving"])
}

// It may be the person or the shift.
test with_days {
  "Hi Thu, 3 please"                                    => "--?-- unknown_words ambiguous"
  "Hi Thu yes to 3"                                     => "--?-- unknown_words"
  "3 please. Thanks, Thu x"                             => "--?-- unknown_words"
  "3 please. Driving"                                   => "--?-- unknown_words"
  "Hi, Thu, Fri and Sat are no good. The rest are fine" => "??NNN unknown_words"
}

// It can only be the person.
test with_days {
  "Hi Sun, 3 please. Eve"               => "--Y--"
  "hi eve I can do Friday"              => "--Y--"
  "3 yes. Eve x"                        => "--Y--"
  "1 yes\n3. Eve x"                     => "?-?-- ambiguous"
  "3. Eve"                              => "--Y--"
  "3) Fri 15 Jan 9am-12pm Packing\nEve" => "--Y--"
  "Friday please Eve 🙂"                => "--Y--"
  "Friday works for me, Sun xx"         => "--Y--"
}

// It's part of an answer, a list or a goodbye.
test with_days {
  "Hi, Thu please"                  => "-Y---"
  "Hi Thu works"                    => "-Y---"
  "I can do Tue, Thu x"             => "YY---"
  "The rest are fine. Not Tue, Thu" => "NNYYY"
  "2 please. See you Thu"           => "-Y---"
  "Hi, Sun mornings please"         => "----- not_offered"
  "Saturday, eve"                   => "?--?? which_shift"
}

test "an eve that belongs to the day before it is no signature" {
  shifts = [shift_on(12, 9, 12), shift_on(12, 17, 20)]
  expect outcome(shifts, "Tuesday please eve", ["Eve"]) == "-Y"
  expect outcome(shifts, "Tuesday if needed please eve", ["Eve"]) == "-C"
  expect outcome(shifts, "2 please. See you morning please eve", ["Eve"]) == "-Y"
  expect outcome(shifts, "Tuesday morning or please eve", ["Eve"]) == "EE"
}

// The rest of these tests use jumbles of known words, and drawn offers.
const some_people: List<Text> = [
  "Mary", "Mary Jo", "Jo", "Zoë O'Neil", "Anne-Marie", "April", "Eve",
]

// These are written out, and not taken from the vocabulary.
const greetings: List<Text> = [
  "Hi", "hello there", "Hey team", "Good evening", "Thanks", "thank you", "Many thanks", "thx",
  "Cheers", "Thanks for asking",
]

const endings: List<Text> = ["", ".", " KISS", "\nKISS!", " 🙂", ", KISS :-)"]

test "a greeting and a signature are read as any other courtesy would be" (
  slots: Slots,
  picks: List<u8>,
  wording: [u8; 8],
) {
  greeting = pick_from(greetings, wording[0]) + pick_from([" ", ", "], wording[1])
  (reader, writer) = (pick_from(some_people, wording[2]), pick_from(some_people, wording[3]))
  joint = pick_from([". ", "! ", "\n", ", ", " - ", " please "], wording[4])
  ending = pick_from(endings, wording[5])
  pause = pick_from([", ", "! ", "\n", " "], wording[6])
  kiss = pick_from(["x", "XX", "xxx"], wording[7])

  // An "eve" beside a shift may be its evening.
  if (reader == "Eve" and pause == " ") or (writer == "Eve" and joint is not ". " | "! ") { return }

  for shifts in [long_week(), offer_of(slots)] {
    for jumble in jumbles(picks.first_items(6)) + ["I can do Friday"] {
      // "April 2" is a date.
      if reader == "April" and pause == " " and jumble.get(0)?.is_digit() == true { continue }

      // "Mary and the rest" may be people, so readers.tests has it.
      if jumble.trim_chars(ascii_set(", \n")).starts_with("and the rest") { continue }

      reply = "{greeting}{reader}{pause}{jumble}{joint}{writer}{ending.replace("KISS", kiss)}"
      plain = "{greeting}though{pause}{jumble}{joint}though{ending.replace("KISS", "though")}"
      expect (reply, outcome(shifts, reply, some_people)) == (reply, outcome(shifts, plain))
    }
  }
}

test "names that aren't in the reply make no difference" (
  slots: Slots,
  picks: List<u8>,
  phrase: u16,
  text: Text,
) {
  known = pick_phrase(phrase)
  names: List<Text> = ["Hi Sarah", "Friday Smith", "Bobby", "Bob Smith"]
  absent = names.filter(name => not text.lower_ascii().contains(name.lower_ascii())) + ["", " "]
  for jumble in jumbles(picks.first_items(6)) + [known, text] {
    for reply in [jumble, "Hi Bob, {jumble}", "{jumble}. Thanks, Friday"] {
      expect read_reply(offer_of(slots), reply, absent) == read_reply(offer_of(slots), reply)
    }
  }
}

// Each name is cut from the reply itself, so that it matches and may straddle two known phrases.
fn names_cut_from(reply: Str, cuts: [(u8, u8)]) -> List<Text> {
  words = reply.replace(",", " ,").words().map(word => "{word}")
  words + cuts.map(((from, size)) => pick_words(words, from, size))
}

test "the order of the names makes no difference" (picks: List<u8>, cuts: [(u8, u8); 8], turn: u8) {
  for jumble in jumbles(picks.first_items(6)) + ["I can do Friday"] {
    reply = "Hi Mary Jo Ann, {jumble}. Thanks, Jo Ann x"
    names = names_cut_from(reply, cuts) + ["Mary Jo Ann", "MARY JO", "Jo Ann"]
    at = pick_index(names.size, turn)
    for reordered in [names.reversed(), names[at..] + names[..at]] {
      expect read_reply(long_week(), reply, reordered) == read_reply(long_week(), reply, names)
    }
  }
}

test "a name can only hold a reply that needed no coordinator, and only by naming a shift" (
  slots: Slots,
  picks: List<u8>,
  phrase: u16,
  cuts: [(u8, u8); 5],
) {
  known = pick_phrase(phrase)
  for jumble in jumbles(picks.first_items(6)) + ["1 {known}", "Friday. {known}", "{known}, 1"] {
    for reply in [jumble, "Hi {jumble}", "Thanks, {jumble} please eve"] {
      expect_same_or_held(offer_of(slots), reply, names_cut_from(reply, cuts))
    }
  }
}

fn expect_same_or_held(shifts: [Shift], reply: Str, names: [Text]) {
  before = reading_of(shifts, reply)
  if needs_the_coordinator(before) { return }

  after = reading_of(shifts, reply, names)
  is_held = after.set_aside.any(it => it.reason is :unknown_words)
    and not after.decisions.any(it => it.status is :accepted | :choice)
    and names.any(name => outcome(shifts, "Not {name}").has('N'))
  if not is_held { expect (reply, after) == (reply, before) }
}

test "whatever people are called, a refusal or a condition at either end books nothing" (
  picks: List<u8>,
  cuts: [(u8, u8); 5],
  pick: u8,
) {
  objections: List<Text> = [
    "Not Thu, Friday",
    "Friday, Sat are no good",
    "Not 1\nFriday",
    "Friday, if needed",
    "Friday? No",
    "Friday. Maybe",
    "Friday no",
    "3 no",
  ]

  objection = pick_from(objections, pick)
  for jumble in jumbles(picks.first_items(5)) + ["The rest are fine", "Yes to 3"] {
    for reply in ["Hi, {objection}. {jumble}", "{jumble}. Thanks, {objection} x"] {
      marks = outcome(long_week(), reply, names_cut_from(objection, cuts))
      expect (reply, marks[2] == 'Y' or marks[2] == 'E') == (reply, false)
    }
  }
}

test "any names at all can be given" (slots: Slots, names: List<Text>, reply: Text) {
  for name in names.first_items(3) + [reply] {
    expect read_reply(offer_of(slots), "Hi {name}, {reply}. {name} x", names + [name]) succeeds
  }
}
