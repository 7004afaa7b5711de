// Each test words one meaning in many ways, and checks that nothing else could be booked. A reply
// may always go to the coordinator.

import /src/offer { Shift }
import /src/vocabulary { phrases }
import ./helpers/outcomes { outcome, reading_of }
import ./helpers/phrasing { jumbles, pick_from, pick_number }
import ./helpers/samples { Slots, long_week, numbers_up_to, offer_of, shift_on, week }

// Every shift that's accepted, or that the scheduler may pick, has to be one of these.
fn expect_only(meant: [Int], shifts: [Shift], reply: Str) {
  reading = reading_of(shifts, reply)
  numbers = numbers_up_to(shifts.size)
  bookable = numbers.filter(it => reading.decisions[it - 1].status is :accepted | :choice)
  expect (reply, bookable.filter(it => not meant.has(it))) == (reply, [])
}

// Every phrase that can stand for some shifts without naming them, such as "either" or "mornings".
fn references() -> List<Text> {
  phrases.filter_map((phrase, words) => {
    if words is [:any_one | :all | :both | :period(..)] | [:any_one, :period(..)] {
      copy phrase
    } else {
      none
    }
  })
}

test "whatever refers back to shifts that aren't offered books nothing" (slots: Slots, pick: u8) {
  elsewhere = ["Monday", "I can do Monday or Tuesday", "I'm free on the 30th", "yes to 8 and 9"]
  opening = pick_from(elsewhere, pick)
  for shifts in [offer_of(slots), offer_of(slots[..1])] {
    for answer in references().map(it => "{it} would be fine") + ["yes", "not both"] {
      expect_only([], shifts, "{opening}, {answer}")
      expect_only([], shifts, "{answer}. {opening}")
    }
  }
}

test "whatever refers back to shifts that can't all be done books no others" {
  (list, meant) = each(("1 and 2", [1, 2]), ("Saturday", [4, 5]), ("Friday and 5", [2, 5]))
  for phrase, words in phrases {
    if words is not [:any_one] | [:answer(:yes, _), :any_one] { continue }
    for frame in ["LIST, but ANY", "LIST. ANY would be fine", "LIST but I can do ANY"] {
      expect_only(meant, week(), "I can't do " + frame.replace("LIST", list).replace("ANY", phrase))
    }
  }
}

test "the rest of a day books no other day" {
  day = each("on Saturday", "Saturday", "the 16th", "on the weekend")
  frame = each(
    "Can't do 4 but REST would be fine",
    "4 please, REST won't work",
    "I can do REST I think",
    "Not 4. Yes to REST",
  )

  for phrase, words in phrases {
    if words is [.., :rest] {
      expect_only([4, 5], week(), frame.replace("REST", "{phrase} {day}"))
    }
  }
}

// A drawn offer may have no Saturday, or two.
test "the rest books nothing beside a yes to a day, wherever the two stand" (
  slots: Slots,
  pick: u8,
) {
  days: List<Text> = [
    "On Saturday",
    "Saturday",
    "I can do the 16th",
    "Sat am is fine",
    "Yes to the weekend",
    "Yes to 4 on Saturday",
    "Any Saturday shift",
    "Nothing but Saturday",
    "Yes to Saturday not 4",
    "Not 4 yes to Saturday",
  ]

  day = pick_from(days, pick)
  for phrase, words in phrases {
    if words is not [:rest] | [:any_one, :rest] { continue }
    for frame in [
      "DAY, I can't do 4 but REST would be fine",
      "DAY. Yes to REST",
      "I can do REST. DAY",
      "DAY, or I can do REST",
    ] {
      expect_only([], offer_of(slots), frame.replace("DAY", day).replace("REST", phrase))
    }
  }
}

test "no shift is booked in a run of days that's refused" {
  // Each of these takes in Friday, without naming it.
  run = each(
    "FIRST to LAST",
    "FIRST through LAST",
    "FIRST - LAST",
    "FIRST--LAST",
    "FIRST -> LAST",
    "FIRST~LAST",
    "FIRST > LAST",
    "FIRST through to LAST",
    "FIRST up to LAST",
    "FIRST until LAST",
    "FIRST til LAST",
    "between FIRST and LAST",
    "from FIRST",
    "starting FIRST",
    "beyond FIRST",
    "FIRST onwards",
    "FIRST on",
  )

  absence = "I'm away " + run
    .replace("FIRST", each("Thursday", "the 14th", "Thu evening"))
    .replace("LAST", each("Saturday", "the 16th", "Jan 16"))
  for answer in ["yes to 2", "weekdays are fine", "the rest are fine", "any other day is fine"] {
    expect_only([1], week(), "{absence}, {answer}")
    expect_only([1], week(), "{answer} but {absence}")
  }
}

const list_items: List<Text> = [
  "1",
  "shift 3",
  "(1)",
  "Friday",
  "Fri.",
  "Thurs.",
  "the 15th",
  "Friday (2)",
  "Sat. 16 Jan",
  "Saturday am",
  "both Saturday shifts",
  "all Thursday shifts",
  "either 4 or 5",
  "any morning",
  "the rest",
]

test "a no, a maybe or a condition at either end of a list covers all of it" {
  frame = each(
    "LIST won't work",
    "LIST maybe",
    "LIST if needed",
    "LIST would be tricky",
    "I can't do LIST",
    "I might do LIST",
  )

  for first in list_items {
    for last in list_items {
      // A full stop before the answer may end the sentence, whatever it comes after.
      ending = last.trim_suffix(".")
      for list in ["{first} and {ending}", "{first} or {ending}", "2, {first} & {ending}"] {
        expect_only([], week(), frame.replace("LIST", list))
      }
    }
  }
}

type ListPicks = List<u8> where 3 <= it.size <= 5

// Pairs of words for the two ends of a list. A no that faces a yes is left to the next test.
const list_frames: List<Text> = [
  "LIST won't work",
  "Hi - LIST won't work",
  "Thanks LIST ❌",
  "Sorry LIST are no good",
  "Only LIST won't work",
  "👍 LIST won't work",
  "Not LIST I can do 5",
  "Not LIST yes to 5",
  "Not LIST no",
  "Any day except LIST is fine",
  "Either LIST works",
  "One of LIST is fine",
  "I can do LIST 👍",
  "I can do LIST not 5",
  "I can do LIST maybe",
  "Yes to 5, either LIST works",
  "Hopefully LIST will work",
  "Maybe LIST won't work",
  "See you LIST 👍",
]

test "a list is read as it is with its last word in place of each comma" (
  slots: Slots,
  picks: ListPicks,
  wording: u8,
) {
  // None of these can be a count, or a second name for the one before it.
  names: List<Text> = [
    "5", "(5)", "shift 2", "#3", "Tuesday", "Thurs.", "Friday", "3 (packing)", "Sat am", "packing",
    "Saturday 1pm", "5pm",
  ]

  groups: List<Text> = ["both Saturday shifts", "all Thursday shifts", "any Saturday shift"]
  items = List.filled_by(picks.size, at => {
    pool = if at == 0 { names } else { names.filter(name => name != "(5)") + groups }
    pick_from(pool, picks[at])
  })

  word = pick_from(["and", "or", "nor", "&"], wording)
  ending = "{pick_from(["", ","], wording / 4)} {word} {items[items.size - 1]}"
  with_commas = items[..items.size - 1].join(", ") + ending.trim_suffix(".")
  with_words = items.join(" {word} ").trim_suffix(".")
  for shifts in [long_week(), offer_of(slots)] {
    for frame in list_frames {
      reply = frame.replace("LIST", with_commas)
      expect (reply, decided(shifts, reply))
        == (reply, decided(shifts, frame.replace("LIST", with_words)))
    }
  }
}

// The shifts that are accepted, the lists to pick from, and whether a clause is set aside.
fn decided(shifts: [Shift], reply: Str) -> (List<Bool>, List<List<Int>>, Bool) {
  reading = reading_of(shifts, reply)
  accepted = reading.decisions.map(it => it.status is :accepted)
  (accepted, reading.choices, not reading.set_aside.is_empty())
}

test "a refused list books nothing, whatever stands at its other end" {
  frame = each(
    "Hi - LIST won't work",
    "Only LIST won't work",
    "Neither LIST works",
    "None of LIST work",
    "I can't do LIST 👍",
    "Nothing but LIST won't work",
  )

  // After a list that has an answer of its own, an "either" begins a new one.
  has_a_lead = not frame.starts_with("Hi") and not frame.starts_with("Only")
  items = list_items.filter(item => not (has_a_lead and item.starts_with("either")))
  for first in items {
    for last in items {
      for word in [" and", " or", ", and"] {
        expect_only([], week(), frame.replace("LIST", "2, {first}{word} {last.trim_suffix(".")}"))
      }
    }
  }
}

// The first name of each is a day of the week, and the second is a date.
const names_of_shifts: List<List<Text>> = [
  ["Thursday", "14 Jan", "1", "Thu am"],
  ["Fri.", "January 15", "shift 2", "Friday"],
  ["Saturday", "the 16th", "4", "Sat morning"],
]

test "two names for one shift book nothing if they disagree" {
  frame = each("NAMES", "I can do NAMES please", "NAMES is fine")
  for names in names_of_shifts {
    for others in names_of_shifts.filter(it => it != names) {
      bracketed = names.flat_map(name => others.map(other => "{name} ({other})"))
      for both in bracketed + ["{names[0]}, {others[1]}", "{names[0]} {others[1]}"] {
        expect_only([], week(), frame.replace("NAMES", both))
      }
    }
  }
}

test "a count before a list is never booked as a shift" {
  (counts, list, meant) = each(
    (["1", "one"], "Friday", [2]),
    (["1", "one"], "Sat pm", [5]),
    (["2", "two"], "1 and 3", [1, 3]),
    (["2", "two"], "Thursday and Saturday", [1, 3, 4, 5]),
    (["2", "two"], "14 Jan am and 5", [1, 5]),
    (["3", "three"], "1, 2 and 4", [1, 2, 4]),
    (["3", "three"], "Friday, Sat am and Sat pm", [2, 4, 5]),
  )

  opening = each("", "I can do ", "I can only do ", "Put me down for ")
  for count in counts {
    for joint in [", LIST", ": LIST", " (LIST)", "\nLIST"] {
      expect_only(meant, week(), opening + count + joint.replace("LIST", list))
    }
  }
}

// A drawn offer may lack some of the shifts that are listed.
test "a count in a clause of its own books nothing" (slots: Slots, picks: [u8; 4], wording: u8) {
  names: List<Text> = [
    "1", "shift 3", "#5", "Thursday", "Fri", "the 16th", "Sat 23 Jan", "Sunday morning",
    "2 on Friday", "Monday",
  ]

  frames: List<Text> = ["LIST", "LIST would be fine", "Yes to LIST please", "Maybe LIST"]
  count = 1 + pick_number(3, wording)
  listed = picks[..count].map(pick => pick_from(names, pick))

  // "Fri, the 16th" would be two names for one day.
  list = "{listed[1..].join(", ")} and {listed[0]}".replace(", the", " and the")
  for opening in ["", "I can do ", "Hi, put me down for ", "Yes to 1 and 4. Maybe "] {
    for mark in [". ", "! ", "; ", "… ", "... ", "? ", ".\n", ") "] {
      // That's how the offer numbers its lines.
      if opening.is_empty() and mark == ") " { continue }
      reply = "{opening}{count}{mark}{pick_from(frames, wording).replace("LIST", list)}"
      expect_only([], offer_of(slots), reply)
    }
  }
}

type Date = Int where 1 <= it <= 31

// The offer has a shift on each of the dates, so some of its numbers may be those dates too.
test "a date is never taken for a shift's number" (first: Date, second: Date, others: List<Date>) {
  dates = (others.first_items(20) + [first, second]).sorted()
  shifts = dates.map(date => shift_on(date, 9, 12))
  numbers = numbers_up_to(dates.size)

  for wording in [
    "A and B Jan", "Jan A and B", "Jan A, B", "A or B January", "1/A and 1/B", "A/1, B/1",
  ] {
    list = wording.replace("A", "{first}").replace("B", "{second}")
    named = numbers.filter(it => dates[it - 1] == first or dates[it - 1] == second)
    expect_only(named, shifts, "I can do {list}")

    unnamed = numbers.filter(it => not named.has(it))
    expect_only(unnamed, shifts, "I can't do {list}. The rest are fine")
    expect_only(unnamed, shifts, "I'm on holiday {list}. The rest are fine")
  }
}

test "a no to a part of every day isn't narrowed to the day before it" {
  day = each("Thursday evening", "Thu am", "Saturday afternoon", "the 16th in the morning")
  mornings = each("mornings", "morning shifts", "in the mornings")
  joint = each(" or ", " and ", ", ")
  for answer in ["The rest are fine", "Friday is fine", "Yes to 2"] {
    expect_only([3, 5], week(), "I can't do {day}{joint}{mornings}. {answer}")
  }
}

test "shifts that are added to a refusal are never booked" {
  refusal = each("Not 1", "I'm away Thursday", "Sorry, 3 won't work")
  joint = each(" ", ", ", ". ", " but ", ", however ", "\n")
  for name in list_items {
    for addition in ["also {name}", "and {name}", "{name} too", "{name} as well"] {
      expect_only([], week(), refusal + joint + addition)
    }
  }
}

test "whatever follows a question, the shifts that it asks about aren't booked" (picks: List<u8>) {
  for jumble in jumbles(picks.first_items(6)) + ["except 4", "apart from mornings", "yes"] {
    for joint in [" ", ", ", " but ", "\n"] {
      expect_only([1, 2, 3], week(), "Saturday?{joint}{jumble}")
    }
  }
}

test "a shift is neither declined for a hedge on the others, nor after a please or a thanks" {
  for phrase, words in phrases {
    replies: List<Text> = match words {
      [:answer(:maybe, :either)] => ["{phrase} anything except Friday", "{phrase} all but 2"]
      [:courtesy] => ["Friday {phrase} Saturday won't work", "2 {phrase} and 4 no"]
      else => continue
    }

    for reply in replies {
      expect (reply, outcome(week(), reply)[1] == 'N') == (reply, false)
    }
  }
}

// The coordinator has to read the reply, and until then no shift is booked or turned down.
fn expect_undecided(shifts: [Shift], reply: Str) {
  reading = reading_of(shifts, reply)
  decided = reading.decisions.filter(it => it.status is not :unanswered | :unclear)
  expect (reply, decided, reading.set_aside.is_empty()) == (reply, [], false)
}

test "a last no that may be for only part of its list decides nothing" (
  slots: Slots,
  picks: [u8; 4],
) {
  names: List<Text> = ["1", "shift 2", "#5", "Thursday", "Fri.", "Sat am", "Sunday", "Friday (2)"]
  [a, b, c, d] = picks.map(pick => pick_from(names, pick)) else panic("there are four picks")
  for no in ["won't work", "are no good", "❌"] {
    for opening in ["", "Hi - ", "Thanks ", "Only ", "Either "] {
      for word in ["and", "or", "&"] {
        for ending in ["{c}", "and {c}", "{c}, {d}", "{c} {word} {d}"] {
          list = "{a} {word} {b}, {ending.trim_suffix(".")}"
          expect_undecided(offer_of(slots), "{opening}{list} {no}")
        }
      }
    }

    for greeting in ["Hi - ", "Thanks ", "Good morning: "] {
      expect_undecided(offer_of(slots), "{greeting}{a}, {b.trim_suffix(".")} {no}")
    }
  }
}

test "a refusal that may be asking for a shift decides nothing" (slots: Slots, pick: u8) {
  pairs: List<Text> = ["Friday Saturday", "Thu  Sun", "weekdays Saturday", "1 2", "4 9", "one two"]
  pair = pick_from(pairs, pick)
  number = pick_number(7, pick)
  for refusal in ["No {number}", "NO {number} and 5", "Not {pair}", "I can't do {pair}"] {
    for frame in ["_ please", "_ pls!", "_, plz", "Please _", "Yes to 3. _ please"] {
      expect_undecided(offer_of(slots), frame.replace("_", refusal))
    }
  }
}

test "an n that may be an and decides nothing" {
  frame = each("LIST", "I can do LIST", "LIST please", "Yes to 5. LIST would be fine")
  names = names_of_shifts.flat_map(it => it) + ["#3", "Friday (2)", "the Friday one"]
  for first in names {
    for last in names {
      expect_undecided(week(), frame.replace("LIST", "{first} n {last}"))
    }
  }
}

test "a shift that comes with an apology isn't booked by the yes to another" {
  for phrase, words in phrases {
    if words is not [:apology] { continue }
    for joint in [" ", " and ", " or ", ", "] {
      expect_only([4, 5], week(), "Friday {phrase}{joint}Saturday is fine")
    }
  }
}

test "a correction holds up the yes before it, whatever shifts it names" (slots: Slots) {
  muddles: List<Text> = [
    "Monday", "9", "1 (Friday)", "Friday 16th", "Saturday 2", "2, 1 and 3", "2?",
  ]
  for name in list_items + muddles {
    for correction in [
      ", sorry, NAME",
      ", sorry NAME",
      ". Sorry, I can do NAME",
      ", sorry, I can do:\nNAME",
    ] {
      expect_only([], offer_of(slots), "Yes to 1" + correction.replace("NAME", name))
    }
  }
}
