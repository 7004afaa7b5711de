// Words to build replies from, and ways to pick among them by a drawn number.

import /src/vocabulary { phrases }

pub fn pick_index(size: Int, pick: Int) -> Int { pick % size }

pub fn pick_from<T: Copy>(choices: [T], pick: Int) -> T { choices[pick_index(choices.size, pick)] }

pub fn pick_number(highest: Int, pick: Int) -> Int { pick_index(highest, pick) + 1 }

pub fn pick_phrase(pick: Int) -> Text { phrases.key_at(pick_index(phrases.size, pick)) }

// Up to three words in a row, or none.
pub fn pick_words(words: [Text], from: Int, size: Int) -> Text {
  words[pick_index(words.size + 1, from)..].first_items(pick_number(3, size)).join(" ")
}

// Jumbles of these words reach corners that no sensible reply does.
const pool: List<Text> = [
  "1", "2", "3", "4", "5", "1-3", "one", "Friday", "Saturday", "16th", "mornings", "evening",
  "shift", "yes", "I can do", "works", "work", "no", "not", "won't work", "maybe", "sorry",
  "thanks", "and", "or", "but", "either", "all", "both", "the rest", "except", "only", "none",
  "not both", "if needed", "if it's mornings", "unless needed", ",", ",", ".", "?", "-", "\n",
]

// Short jumbles are far likelier to be understood, so each run of up to five words is tried.
pub fn jumbles(picks: [u8]) -> List<Text> {
  words = picks.first_items(30).map(pick => pick_from(pool, pick))

  var found = List<Text>()
  for start in 0..words.size {
    for size in 1..=5 { found.push(words[start..].first_items(size).join(" ")) }
  }

  found
}

// What may stand between two things that a reply says.
pub const joints: List<Text> = [". ", ", ", " ", " and ", " but ", "\n"]

// Ways to name shifts of week() in a list.
pub const list_items: List<Text> = [
  "1",
  "shift 3",
  "(1)",
  "Friday",
  "Fri.",
  "Thurs.",
  "the 15th",
  "Friday (2)",
  "Sat. 16 Jan",
  "Saturday am",
  "both Saturday shifts",
  "all Thursday shifts",
  "either 4 or 5",
  "any morning",
  "the rest",
]

// Each row names one shift of week(). Its first name is a day of the week, and its second is a
// date.
pub const names_of_shifts: List<List<Text>> = [
  ["Thursday", "14 Jan", "1", "Thu am"],
  ["Fri.", "January 15", "shift 2", "Friday"],
  ["Saturday", "the 16th", "4", "Sat morning"],
]
