// Every phrase that the library knows, and what it means.
//
// Words are known only as part of these phrases, and there's no list of small words to skip. That's
// how "Saturday works" can be a yes while "I work Saturday" goes to the coordinator.

import ./calendar { Days, Period }
import ./times { Hours }

pub type Answer = yes | no | maybe

// A whole condition, such as "if needed". The period is the one in "if it's mornings".
pub data Condition { is_unless: Bool, period: Period? }

// Where an answer stands in relation to its shifts: "not 2", "2 works", and "yes 2" or "2 yes".
// "Work" has to follow a plural, since "Saturday work" may mean that the volunteer is at work.
pub type Side = before | after | after_plural | either

pub type Word =
  | unknown
  // Adds nothing, even in the middle of a list.
  | filler
  | courtesy
  // A courtesy that shows that its clause says the same as the one before, as "too" does.
  | too
  // "See you", which is a courtesy unless shifts follow it.
  | goodbye
  | apology
  | full_stop
  | question_mark
  | comma
  | but
  | also
  | otherwise
  // It follows an `otherwise` that's written as "/", which may be part of a date.
  | slash
  // The bracket in "2 (Friday)", the comma in "Friday, Jan 15" or the colon in "2: 1 and 3", which
  // leads to a second name for what came before it.
  | gloss
  // "Either" or "any", which picks one shift out of several.
  | any_one
  | all
  | both
  // The shifts that the reply doesn't otherwise name.
  | rest
  | except
  | only
  | answer(Answer, Side)
  | condition(Condition)
  // An "if" or the like, where what follows isn't a known condition.
  | unknown_condition
  | number(Int)
  // A number that's spelled out.
  | spelled(Int)
  // The first and last of a run of numbers.
  | range(Int, Int)
  // A range that may be hours, or a number that may count guests, and not name shifts.
  | doubtful(Int, Int)
  // A dash, which may make a range, or just be a pause.
  | dash
  // A plus, which joins a list as "and" does, but may also bring guests.
  | plus
  // "To" or "through", which is an unknown word outside a range.
  | through
  // "Shift" or "number".
  | noun
  | days(Days)
  // A day of the month, and the month if it's given.
  | date(Int, Int?)
  // A month that hasn't been joined to its day, which makes it an unknown word.
  | month(Int)
  // The flag is set if it only makes sense after a day, as "am" does.
  | period(Period, Bool)
  | time(Hours)
  // A task or one of its other names, and the shifts that have it.
  | task(Frozen<Set<Int>>)

pub fn Word.is_unknown(self) -> Bool {
  self is :unknown | :unknown_condition | :month(_) | :through
}

pub fn Word.is_courtesy(self) -> Bool { self is :courtesy | :too }

pub fn Word.is_condition(self) -> Bool { self is :condition(_) | :unknown_condition }

// Whether the word can be part of the name of a shift.
pub fn Word.names_shifts(self) -> Bool { @is_numeric() or @names_a_group() or self is :noun }

pub fn Word.is_numeric(self) -> Bool { @bounds() is not none }

// The first and last of the numbers that the word stands for.
pub fn Word.bounds(self) -> (Int, Int)? {
  match self {
    :number(number) | :spelled(number) => (number, number)
    :range(first, last) | :doubtful(first, last) => (first, last)
    else => none
  }
}

pub fn Word.names_a_day(self) -> Bool { self is :days(_) | :date(..) }

// Whether the word is a day, a date, a part of the day or a clock time.
pub fn Word.names_a_time(self) -> Bool { self is :days(_) | :date(..) | :period(..) | :time(_) }

pub fn Word.is_task_or_time(self) -> Bool { self is :task(_) | :time(_) }

// Whether the word names shifts by anything but their numbers.
pub fn Word.names_a_group(self) -> Bool { @names_a_time() or self is :task(_) }

// Whether the word can stand for some shifts by itself, as in "all" or "the rest".
pub fn Word.is_quantifier(self) -> Bool { self is :any_one | :all | :both | :rest }

// Whether the word can begin a list of shifts.
pub fn Word.begins_target(self) -> Bool { @names_shifts() or @is_quantifier() or self is :only }

// Whether the word is an answer that can go with the list after it, as in "2, not 3".
pub fn Word.leads_a_list(self, next: Word?) -> Bool {
  self is :answer(_, :before | :either) and next?.begins_target() == true
}

// Whether the word can stand between the items of a list.
pub fn Word.is_joiner(self) -> Bool { self is :comma | :also | :otherwise | :slash | :gloss }

pub fn is_please(spelling: Str) -> Bool { spelling is "please" | "pls" | "plz" }

// A pattern is a row of slots with spaces between them. A slot lists its alternatives with `|`, and
// may be left out if it ends in `?`. An `_` is a space inside an alternative. Patterns are in lower
// case, and keep an apostrophe only before an s.
data Entry { words: List<Word>, patterns: List<Text> }

fn means(take words: List<Word>, take patterns: List<Text>) -> Entry { Entry { words, patterns } }

const work = "do|make|take|work|cover|help|help_with|help_out|come"
const i_am = "im|i_am|were|we_are"
const cannot = "cant|cannot|can_not|wont_be_able_to|will_not_be_able_to"
const good = "fine|ok|okay|good|great|perfect"

const yes_on_either_side: List<Text> = [
  "yes|y|yeah|yep|yup|sure|ok|okay|fine|for_sure|definitely|absolutely|of_course|👍|✅",
  "no problem|prob",
  "i|we can {work}?",
  "can|i_could|we_could|ill|i_will|we_will|happy_to|glad_to|id_love_to {work}",
  "id|ill|im be? happy|glad to {work}",
  "i_can|we_can|can make it",
  "ill|i_will|we_will be there",
  "{i_am}? free|available",
  "{i_am} in",
  "count me|us in",
  "sign me|us up",
  "sounds {good}",
]

const yes_before: List<Text> = [
  "yes|yeah|yep|ok|okay please? to|for",
  "{i_am} in|good|down|up|free|available|ok|fine for",
  "count me|us in for",
  "sign me|us up for",
  "put me|us down for",
  "id like",
  "no problem with",
]

const yes_after: List<Text> = [
  "works|suits|would_work|will_work for_me|for_us|me|us?",
  "is|are|would_be|will_be {good} for_me|for_us?",
  "good|great|perfect",
  "{good} for me|us",
]

const no_on_either_side: List<Text> = [
  "no|n|nope|nah|no_can_do|👎|❌",
  "i|we? {cannot} {work}?",
  "i|we? {cannot} make it",
  "{i_am}? busy|away|unavailable|not_free|not_available",
  "{i_am} out",
  "count me|us out",
  "not this time",
]

const no_before: List<Text> = ["not", "no thanks? to|for", "count me|us out for|of"]

const no_after: List<Text> = [
  "doesnt|dont|wont|does_not|do_not|will_not work|suit? for_me|for_us|me|us?",
  "isnt|arent|is_not|are_not {good}|possible for_me|for_us?",
  "is|are? no good for_me|for_us?",
  "is|are out|bad",
]

const maybe_on_either_side: List<Text> = [
  "maybe|perhaps|possibly|probably|hopefully|tentatively",
  "maybe|probably not",
  "i|we? might|should be_able_to? {work}",
  "i|we? might|should be_able_to|be_free",
  "i|we? can|could probably|maybe|possibly {work}",
  "{i_am}? not_sure|unsure|dunno about|yet?",
  "i think|guess so?",
  "at a pinch|push",
  "as a backup",
]

const provided = "if|only_if|provided|providing|as_long_as|so_long_as|assuming"

const circumstances: List<Text> = [
  "really? needed|necessary|need_be|possible",
  "you really? need me|us|someone|help|people?",
  "youre|you_are short|stuck|desperate|short_handed|short_-_handed",
  "nobody|no_one else can",
  "i|we can? get|find a ride|lift|sitter|babysitter",
  "i|we can",
  "{i_am} free",
]

const any_of: List<Text> = [
  "any|either|whichever one? of|of_them|of_these|of_those?",
  "whichever|whatever|wherever you need|prefer|like me?",
  "any day|time|shift",
  "anything|anytime|whatever|whenever",
  "just|only one of|of_them|of_these|of_those?",
  "one of them|these|those?",
  "one or the other",
]

const none_of: List<Text> = [
  "none|neither of|of_them|of_these|of_those? work|works?",
  "nothing",
  "no to all|both|everything",
]

// Someone's name may follow these courtesies.
const greetings_and_thanks: List<Text> = [
  "hi|hello|hey there|all|both|everyone|team?",
  "good morning|afternoon|evening",
  "thanks|thank_you|many_thanks|thx|ty|cheers all|both|everyone|so_much|for_asking|anyway?",
]

// These add nothing either, but unlike a filler they may show where a list ends.
const courtesies: List<Text> = [
  "though",
  "please|pls|plz|this_time|cant_wait|all_the_best",
  ":_)|:_-_)|🙂|😊|😀|🙏|❤",
]

fn entries() -> List<Entry> {
  [
    means([:answer(:yes, :either)], yes_on_either_side),
    means([:answer(:yes, :before)], yes_before),
    means([:answer(:yes, :after)], yes_after),
    means([:answer(:yes, :after_plural)], ["work for_me|for_us?"]),
    means([:answer(:no, :either)], no_on_either_side),
    means([:answer(:no, :before)], no_before),
    means([:answer(:no, :after)], no_after),
    means([:answer(:maybe, :either)], maybe_on_either_side),
    means([:answer(:maybe, :after)], ["may|could work", "might|may|should be ok|fine"]),
    means([:unknown_condition], ["{provided}|unless|when|depending|depends"]),
    means([:noun], ["shift|shifts|number|numbers|#"]),
    means([:full_stop], [".|!|;|…|)"]),
    means([:question_mark], ["?"]),
    means([:comma], [",|\n|("]),
    means([:but], ["but|however"]),
    means([:also], ["and|also|&", "and also"]),
    means([:plus], ["plus|+"]),
    means([:otherwise], ["or|nor|otherwise|alternatively|or_else|and_/_or|failing_that|if_not"]),
    means([:otherwise, :slash], ["/"]),
    means([:any_one], any_of),
    means([:answer(:yes, :before), :any_one], ["not both"]),
    means([:answer(:no, :before), :any_one], none_of),
    means([:all], ["all of|of_them|of_these|of_those|shifts?", "everything|every_shift|every_day"]),
    means([:both], ["both of|of_them|of_these|of_those|shifts?"]),
    means([:rest], ["the rest", "all|all_of? the? others", "everything else"]),
    means(
      [:any_one, :rest],
      ["any other|others|of_the_others|other_day|other_shift", "anything else"],
    ),
    means([:answer(:no, :before), :rest], ["nothing else", "none of the others|rest"]),
    means([:except], ["except for?", "apart from", "other than"]),
    means([:all, :except], ["all|all_of_them|everything|every_shift|every_day but not?"]),
    means([:any_one, :except], ["any|any_day|anything but not?"]),
    means([:answer(:no, :before), :any_one, :except], ["none|nothing but"]),
    means([:only], ["only|just"]),
    means([:answer(:yes, :before), :only], ["i|we? can only {work}"]),
    means([:filler], ["on|the|all_day|at_all|:"]),
    means([:dash], ["-|–|—"]),
    means([:through], ["to|through|thru"]),
    // Read a word at a time, "I am" would name the morning, and the others would be a yes.
    means([:unknown], ["i am", "-|–|—|: work", "all good|ok|fine"]),
    means([:courtesy], greetings_and_thanks + courtesies),
    means([:too], ["too|as_well"]),
    means([:goodbye], ["see you then|there|soon?"]),
    means([:apology], ["{i_am}? so? sorry", "im_afraid|unfortunately|sadly|apologies|:_(|:_-_("]),
  ]
    + conditions(none, circumstances)
    + spelled_numbers()
    + calendar_entries()
}

fn conditions(period: Period?, endings: [Text]) -> List<Entry> {
  [
    means(
      [:condition(Condition { is_unless: false, period })],
      endings.map(it => "{provided} {it}"),
    ),
    means([:condition(Condition { is_unless: true, period })], endings.map(it => "unless {it}")),
  ]
}

fn spelled_numbers() -> List<Entry> {
  names = "one two three four five six seven eight nine ten".words().list()
  List.filled_by(names.size, index => means([:spelled(index + 1)], [names[index]]))
}

const day_names: List<Text> = [
  "monday|mon",
  "tuesday|tue|tues",
  "wednesday|wed|weds",
  "thursday|thu|thur|thurs",
  "friday|fri",
  "saturday|sat",
  "sunday|sun",
]

const month_names: List<Text> = [
  "january|jan", "february|feb", "march|mar", "april|apr", "may", "june|jun", "july|jul",
  "august|aug", "september|sep|sept", "october|oct", "november|nov", "december|dec",
]

// As in "the Friday one" and "the morning shift".
const shift_noun = "shift|shifts|one|ones?"

fn calendar_entries() -> List<Entry> {
  var found = day_entries("weekend", 6, 7) + [
    means([:days(Days { first: 1, last: 5, is_plural: true })], ["weekdays|weekday_shifts"]),
    means([:period(:morning, true)], ["am|a_._m_."]),
    means([:period(:afternoon, true)], ["pm|p_._m_."]),
    means([:period(:evening, true)], ["night|eve {shift_noun}"]),
    means([:period(:evening, false)], ["nights"]),
  ]

  for index, names in day_names { found.extend(day_entries(names, index + 1, index + 1)) }
  for index, names in month_names { found.push(means([:month(index + 1)], ["of? {names}"])) }
  for period in Period.all {
    name = period.name
    found.push(means([:period(period, false)], ["in? the? {name}s", "{name} shifts|ones"]))
    found.extend(conditions(period, ["it's|its|it_is? in|in_the|the|a|an? {name}|{name}s shift?"]))
    found.push(means([:any_one, :period(period, false)], ["any {name}"]))
    found.push(means([:period(period, true)], ["in_the? {name} shift|one?"]))
  }

  found
}

// The first of the names is the full one.
fn day_entries(names: Str, first: Int, last: Int) -> List<Entry> {
  (name, _) = names.cut('|')
  [
    means([:days(Days { first, last, is_plural: false })], ["{names}|{name}'s {shift_noun}"]),
    means([:days(Days { first, last, is_plural: true })], ["{name}s"]),
  ]
}

// Lists every phrase that a pattern matches.
fn expand(pattern: Str) -> List<Text> {
  var matches: List<Text> = [""]
  for slot in pattern.split(' ') {
    is_optional = slot.size > 1 and slot.ends_with("?")
    alternatives = (if is_optional { slot.trim_suffix("?") } else { slot }).replace("_", " ")

    var longer = if is_optional { copy matches } else { List<Text>() }
    for phrase in matches {
      for word in alternatives.split('|') {
        longer.push(if phrase.is_empty() { "{word}" } else { "{phrase} {word}" })
      }
    }

    matches = longer
  }

  matches
}

fn index_phrases() -> Map<Text, List<Word>> {
  var meanings = Map<Text, List<Word>>()
  for entry in entries() {
    for phrase in entry.patterns.flat_map(it => expand(it)) { meanings[phrase] = entry.words }
  }

  meanings
}

pub const phrases: Map<Text, List<Word>> = index_phrases()

pub const greetings: Set<Text> = Set.of(greetings_and_thanks.flat_map(it => expand(it)))

// The most words and symbols that any phrase has.
pub const longest_phrase = phrases.keys().map(phrase => phrase.count(" ") + 1).max() else 0
