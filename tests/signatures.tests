// Checks greetings, signatures and kisses on jumbles of known words, against drawn offers.

import /shifts { read_reply }
import /src/offer { Shift }
import ./helpers/outcomes { needs_the_coordinator, outcome, reading_of }
import ./helpers/phrasing { jumbles, pick_from, pick_index, pick_phrase, pick_words }
import ./helpers/samples { Slots, long_week, offer_of }

const people: List<Text> = ["Mary", "Mary Jo", "Jo", "Zoë O'Neil", "Anne-Marie", "April", "Eve"]

// These are written out, and not taken from the vocabulary.
const greetings: List<Text> = [
  "Hi", "hello there", "Hey team", "Good evening", "Thanks", "thank you", "Many thanks", "thx",
  "Cheers", "Thanks for asking",
]

const endings: List<Text> = ["", ".", " KISS", "\nKISS!", " 🙂", ", KISS :-)"]

test "a greeting and a signature are read as any other courtesy would be" (
  slots: Slots,
  picks: List<u8>,
  wording: [u8; 8],
) {
  greeting = pick_from(greetings, wording[0]) + pick_from([" ", ", "], wording[1])
  (reader, writer) = (pick_from(people, wording[2]), pick_from(people, wording[3]))
  joint = pick_from([". ", "! ", "\n", ", ", " - ", " please "], wording[4])
  ending = pick_from(endings, wording[5])
  pause = pick_from([", ", "! ", "\n", " "], wording[6])
  kiss = pick_from(["x", "XX", "xxx"], wording[7])

  // An "eve" beside a shift may be its evening.
  if (reader == "Eve" and pause == " ") or (writer == "Eve" and joint is not ". " | "! ") { return }

  for shifts in [long_week(), offer_of(slots)] {
    for jumble in jumbles(picks.first_items(6)) + ["I can do Friday"] {
      // "April 2" is a date.
      if reader == "April" and pause == " " and jumble.get(0)?.is_digit() == true { continue }

      // "Mary and the rest" may be people, so courtesies.tests has it.
      if jumble.trim_chars(ascii_set(", \n")).starts_with("and the rest") { continue }

      reply = "{greeting}{reader}{pause}{jumble}{joint}{writer}{ending.replace("KISS", kiss)}"
      plain = "{greeting}though{pause}{jumble}{joint}though{ending.replace("KISS", "though")}"
      expect (reply, outcome(shifts, reply, people)) == (reply, outcome(shifts, plain))
    }
  }
}

test "names that aren't in the reply make no difference" (
  slots: Slots,
  picks: List<u8>,
  phrase: u16,
  text: Text,
) {
  known = pick_phrase(phrase)
  names: List<Text> = ["Hi Sarah", "Friday Smith", "Bobby", "Bob Smith"]
  absent = names.filter(name => not text.lower_ascii().contains(name.lower_ascii())) + ["", " "]
  for jumble in jumbles(picks.first_items(6)) + [known, text] {
    for reply in [jumble, "Hi Bob, {jumble}", "{jumble}. Thanks, Friday"] {
      expect read_reply(offer_of(slots), reply, absent) == read_reply(offer_of(slots), reply)
    }
  }
}

// Each name is cut from the reply itself, so that it matches and may straddle two known phrases.
fn names_cut_from(reply: Str, cuts: [(u8, u8)]) -> List<Text> {
  words = reply.replace(",", " ,").words().map(word => "{word}")
  words + cuts.map(((from, size)) => pick_words(words, from, size))
}

test "the order of the names makes no difference" (picks: List<u8>, cuts: [(u8, u8); 8], turn: u8) {
  for jumble in jumbles(picks.first_items(6)) + ["I can do Friday"] {
    reply = "Hi Mary Jo Ann, {jumble}. Thanks, Jo Ann x"
    names = names_cut_from(reply, cuts) + ["Mary Jo Ann", "MARY JO", "Jo Ann"]
    at = pick_index(names.size, turn)
    for reordered in [names.reversed(), names[at..] + names[..at]] {
      expect read_reply(long_week(), reply, reordered) == read_reply(long_week(), reply, names)
    }
  }
}

test "a name can only hold a reply that needed no coordinator, and only by naming a shift" (
  slots: Slots,
  picks: List<u8>,
  phrase: u16,
  cuts: [(u8, u8); 5],
) {
  known = pick_phrase(phrase)
  for jumble in jumbles(picks.first_items(6)) + ["1 {known}", "Friday. {known}", "{known}, 1"] {
    for reply in [jumble, "Hi {jumble}", "Thanks, {jumble} please eve"] {
      expect_same_or_held(offer_of(slots), reply, names_cut_from(reply, cuts))
    }
  }
}

fn expect_same_or_held(shifts: [Shift], reply: Str, names: [Text]) {
  before = reading_of(shifts, reply)
  if needs_the_coordinator(before) { return }

  after = reading_of(shifts, reply, names)
  is_held = after.set_aside.any(it => it.reason is :unknown_words)
    and not after.decisions.any(it => it.status is :accepted | :choice)
    and names.any(name => outcome(shifts, "Not {name}").has('N'))
  if not is_held { expect (reply, after) == (reply, before) }
}

test "whatever people are called, a refusal or a condition at either end books nothing" (
  picks: List<u8>,
  cuts: [(u8, u8); 5],
  pick: u8,
) {
  objections: List<Text> = [
    "Not Thu, Friday",
    "Friday, Sat are no good",
    "Not 1\nFriday",
    "Friday, if needed",
    "Friday? No",
    "Friday. Maybe",
    "Friday no",
    "3 no",
  ]

  objection = pick_from(objections, pick)
  for jumble in jumbles(picks.first_items(5)) + ["The rest are fine", "Yes to 3"] {
    for reply in ["Hi, {objection}. {jumble}", "{jumble}. Thanks, {objection} x"] {
      marks = outcome(long_week(), reply, names_cut_from(objection, cuts))
      expect (reply, marks[2] == 'Y' or marks[2] == 'E') == (reply, false)
    }
  }
}

test "any names at all can be given" (slots: Slots, names: List<Text>, reply: Text) {
  for name in names.first_items(3) + [reply] {
    expect read_reply(offer_of(slots), "Hi {name}, {reply}. {name} x", names + [name]) succeeds
  }
}
