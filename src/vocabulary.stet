// Every phrase that the library knows, and what it means.
//
// Words are known only as part of these phrases, and there's no list of small words to skip. That's
// how "Saturday works" can be a yes while "I work Saturday" goes to the coordinator.

pub type Answer = yes | no

// Where an answer stands in relation to its shifts: "not 2", "2 works", and "yes 2" or "2 yes".
pub type Side = before | after | either

pub type Word =
  | unknown
  // An unknown word that suggests that its clause reaches beyond the shifts that it names.
  | vague
  // Adds nothing, even in the middle of a list.
  | filler
  | courtesy
  | apology
  | full_stop
  | question_mark
  | comma
  | but
  | also
  | answer(Answer, Side)
  | number(Int)
  // "Shift" or "number".
  | noun

pub fn Word.is_unknown(self) -> Bool { self is :unknown | :vague }

// Whether the word can be part of the name of a shift.
pub fn Word.names_shifts(self) -> Bool { self is :number(_) | :noun }

// Whether the word can stand between the items of a list.
pub fn Word.is_joiner(self) -> Bool { self is :comma | :also }

// A pattern is a row of slots with spaces between them. A slot lists its alternatives with `|`, and
// may be left out if it ends in `?`. An `_` is a space inside an alternative. Patterns are in lower
// case, and keep an apostrophe only before an s.
data Entry { words: List<Word>, patterns: List<Text> }

fn means(take words: List<Word>, take patterns: List<Text>) -> Entry { Entry { words, patterns } }

const work = "do|make|take|work|cover|help|help_with|help_out|come"
const i_am = "im|i_am|were|we_are"
const cannot = "cant|cannot|can_not|wont_be_able_to|will_not_be_able_to"
const good = "fine|ok|okay|good|great|perfect"

const yes_on_either_side: List<Text> = [
  "yes|y|yeah|yep|yup|sure|ok|okay|fine|definitely|absolutely|of_course|👍|✅",
  "no problem|prob",
  "i|we can {work}?",
  "can|i_could|we_could|ill|i_will|we_will|happy_to|glad_to|id_love_to {work}",
  "i_can|we_can|can make it",
  "ill|i_will|we_will be there",
  "{i_am}? free|available",
  "{i_am} in",
  "count me|us in",
  "sign me|us up",
  "sounds {good}",
]

const yes_before: List<Text> = [
  "yes|yeah|yep|ok|okay please? to|for",
  "{i_am} in|good|down|up|free|available|ok|fine for",
  "count me|us in for",
  "sign me|us up for",
  "put me|us down for",
  "id like",
]

const yes_after: List<Text> = [
  "works|suits|would_work|will_work for_me|for_us|me|us?",
  "is|are|would_be|will_be {good} for_me|for_us?",
  "good|great|perfect",
  "{good} for me|us",
]

const no_on_either_side: List<Text> = [
  "no|n|nope|nah|no_can_do|👎|❌",
  "i|we? {cannot} {work}?",
  "i|we? {cannot} make it",
  "{i_am}? busy|away|unavailable|not_free|not_available",
  "{i_am} out",
  "count me|us out",
  "not this time",
]

const no_before: List<Text> = ["not", "no thanks? to|for", "count me|us out for|of"]

const no_after: List<Text> = [
  "doesnt|dont|wont|does_not|do_not|will_not work|suit? for_me|for_us|me|us?",
  "isnt|arent|is_not|are_not {good}|possible for_me|for_us?",
  "is|are? no good for_me|for_us?",
  "is|are out|bad",
]

const courtesies: List<Text> = [
  "hi|hello|hey there|all|both|everyone|team?",
  "good morning|afternoon|evening",
  "thanks|thank_you|many_thanks|thx|ty|cheers all|both|everyone|so_much|for_asking|anyway?",
  "please|pls|plz|this_time|cant_wait|all_the_best",
  "see you then|there|soon?",
  ":_)|:_-_)|🙂|😊|😀|🙏|❤",
]

const vague_words: List<Text> = [
  "actually|instead|rather|meant|mean|wait|oops|correction|switch|swap|change|better|cancel",
  "it|it's|its|that|that's|thats|this|them|those|these|other|else|same",
  "today|tonight|tomorrow|week|next|month",
  "hour|hours|hrs|minutes|mins|oclock|till|until|before|after|late|early|leave",
]

fn entries() -> List<Entry> {
  [
    means([:answer(:yes, :either)], yes_on_either_side),
    means([:answer(:yes, :before)], yes_before),
    means([:answer(:yes, :after)], yes_after),
    means([:answer(:no, :either)], no_on_either_side),
    means([:answer(:no, :before)], no_before),
    means([:answer(:no, :after)], no_after),
    means([:noun], ["shift|shifts|number|numbers|#"]),
    means([:full_stop], [".|!|;|…|)"]),
    means([:question_mark], ["?"]),
    means([:comma], [",|\n|("]),
    means([:but], ["but|however"]),
    means([:also], ["and|also|plus|&|+", "and also"]),
    means([:filler], ["on|the|too|as_well|:|-|–|—"]),
    means([:vague], vague_words),
    means([:courtesy], courtesies),
    means([:apology], ["{i_am}? so? sorry", "im_afraid|unfortunately|sadly|apologies|:_(|:_-_("]),
  ]
}

// Lists every phrase that a pattern matches.
fn expand(pattern: Str) -> List<Text> {
  var matches: List<Text> = [""]
  for slot in pattern.split(' ') {
    is_optional = slot.size > 1 and slot.ends_with("?")
    alternatives = (if is_optional { slot.trim_suffix("?") } else { slot }).replace("_", " ")

    var longer = if is_optional { copy matches } else { List<Text>() }
    for phrase in matches {
      for word in alternatives.split('|') {
        longer.push(if phrase.is_empty() { "{word}" } else { "{phrase} {word}" })
      }
    }

    matches = longer
  }

  matches
}

fn index_phrases() -> Map<Text, List<Word>> {
  var meanings = Map<Text, List<Word>>()
  for entry in entries() {
    for phrase in entry.patterns.flat_map(it => expand(it)) { meanings[phrase] = entry.words }
  }

  meanings
}

pub const phrases: Map<Text, List<Word>> = index_phrases()

// The most words and symbols that any phrase has.
pub const longest_phrase = phrases.keys().map(phrase => phrase.count(" ") + 1).max() else 0
