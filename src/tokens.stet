// Turns a reply into the words of the vocabulary, remembering where each was written.

import unicode
import ./matching { match_phrases }
import ./offer { Offer }
import ./pastes { with_pasted_lines }
import ./people { with_people }
import ./pieces { Piece, split_pieces, without_list_markers }
import ./readers { with_readers_in_doubt }
import ./span { Span }
import ./tasks { with_tasks }
import ./times { with_times }
import ./vocabulary { Word }

pub data Token {
  word: Word,
  // The positions are in bytes.
  start: Size,
  end: Size,
  // Its phrase ends in "shift", "number" or the like, as "the Friday shifts" does.
  ends_with_noun: Bool,
  // It's a number that begins a line, and the dot after it has no token, as in "2. no".
  is_dotted: Bool,
  // It's the number that stands for a whole line of the offer.
  is_pasted: Bool,
  // It's a listed name that greets someone or signs the reply.
  is_a_person: Bool,
}

pub fn tokenize(reply: Str, offer: Offer, people: [Text]) -> List<Token> {
  pieces = with_pasted_lines(without_list_markers(split_pieces(reply)), offer)
  tokens = tokens_with_tasks(pieces, reply, offer)
  joined = with_people(pieces, tokens, people, reply, offer) else return tokens
  tokens_with_tasks(joined, reply, offer)
}

fn tokens_with_tasks(pieces: [Piece], reply: Str, offer: Offer) -> List<Token> {
  plain = tokens_of(pieces, reply)
  if with_tasks(pieces, plain, offer) is some(joined) { tokens_of(joined, reply) } else { plain }
}

pub fn is_known_wording(text: Str) -> Bool {
  not tokens_of(split_pieces(text), text).any(token => token.word.is_unknown())
}

fn tokens_of(pieces: [Piece], reply: Str) -> List<Token> {
  var tokens = match_phrases(pieces)

  // Each step reads some words by their neighbors, as the steps before it left them.
  tokens = with_dates(tokens)
  tokens = with_times(tokens, reply)
  tokens = with_abbreviations(tokens, reply)
  tokens = with_glosses(tokens, reply)
  tokens = with_bracketed_numbers(tokens, reply)
  tokens = with_ranges(tokens)
  if not pieces.any(piece => piece.spelling == "y") { tokens = with_n_in_doubt(tokens, reply) }
  tokens = with_runs_of_days(tokens, reply)
  tokens = with_guests(tokens, reply)
  tokens = with_hours(tokens)
  with_readers_in_doubt(tokens, reply)
}

pub fn Token.spelling(self, reply: Str) -> Text {
  Span { start: @start, end: @end }.text_in(reply).lower_ascii()
}

// Unlike a line break or a bracket, which have the same word.
pub fn Token.is_a_comma(self, reply: Str) -> Bool { @word is :comma and reply.get(@start) == ',' }

// As "yes" is, and "👍" isn't.
pub fn Token.is_in_words(self, reply: Str) -> Bool { reply.get(@start)?.is_letter() == true }

// A dash or a colon.
pub fn Token.is_a_pause(self, reply: Str) -> Bool {
  @word is :filler and not @is_in_words(reply) and @spelling(reply) != ")"
}

// As "either" and "one of" do.
pub fn Token.opens_a_choice(self, reply: Str) -> Bool {
  @word is :any_one and (@spelling(reply) == "either" or @spelling(reply).ends_with(" of"))
}

pub fn is_please(spelling: Str) -> Bool { spelling is "please" | "pls" | "plz" }

pub fn says_please(tokens: [Token], reply: Str) -> Bool {
  tokens.any(token => {
    token.word is :courtesy | :answer(:yes, :before)
      and token.spelling(reply).words().any(is_please)
  })
}

// "No 2" may be short of the dot in "No. 2", and "Friday Saturday" of a comma.
pub fn may_lack_a_mark(tokens: [Token], reply: Str) -> Bool {
  for at in 1..tokens.size {
    (first, second) = (tokens[at - 1], tokens[at])
    is_numeric = second.word.is_numeric()
    if is_numeric and first.word is :answer(:no, _) and first.spelling(reply) == "no" {
      return true
    }

    is_a_pair = (is_numeric and first.word.is_numeric())
      or (first.word is :days(_) and second.word is :days(_))
    if is_a_pair and have_only_spaces_between(first, second, reply) { return true }
  }

  false
}

// The mark in "1) 2" has no token.
pub fn have_only_spaces_between(first: Token, second: Token, reply: Str) -> Bool {
  unicode.trim(Span { start: first.end, end: second.start }.text_in(reply)).is_empty()
}

// The "n" in "Fri n Sat" may be an "and" or a no, so it's made unknown.
fn with_n_in_doubt(take tokens: List<Token>, reply: Str) -> List<Token> {
  for at in 1..tokens.size {
    if not tokens[at].is_n(reply) { continue }

    is_after_a_dot = at > 1 and tokens[at - 1].spelling(reply) == "."
    is_after_a_name = (is_after_a_dot and tokens[at - 2].is_a_short_day(reply))
      or tokens[..at].last_where(it => not it.is_padding(reply))?.word.names_shifts() == true
    next = tokens[at + 1..].first_where(it => not it.is_padding(reply)) else continue
    if is_after_a_name and next.word.names_shifts() { tokens[at].word = :unknown }
  }

  tokens
}

// It may have an apostrophe.
fn Token.is_n(self, reply: Str) -> Bool {
  @word is :answer(:no, :either)
    and split_pieces(@spelling(reply)) is [only]
    and only.spelling == "n"
}

// A filler that may be part of a name, as "the" is. The colon in "1: n" isn't.
fn Token.is_padding(self, reply: Str) -> Bool { @word is :filler and @spelling(reply) != ":" }

// The number in "Friday +1" or "3+1" may count guests, though the 3 in "1+3" is taken for a shift.
fn with_guests(take tokens: List<Token>, reply: Str) -> List<Token> {
  for at in 0..tokens.size {
    if tokens[at].word is not :plus { continue }

    // "1pm+" means from 1pm.
    is_open_ended = tokens.get(at - 1)?.word is some(:time(_))
      and tokens[at + 1..].first_where(it => it.word is not :filler)?.word.begins_target() != true
    tokens[at].word = if is_open_ended { :unknown } else { :also }

    (first, last) = tokens.get(at + 1)?.word.bounds() else continue
    continues_list = tokens.get(at - 1) is some(before)
      and before.word.bounds() is some((_, previous))
      and previous < first
      and have_only_spaces_between(before, tokens[at], reply)
    if not continues_list { tokens[at + 1].word = :doubtful(first, last) }
  }

  tokens
}

// Once a reply names a day or a time, "2-4" may be hours, though "shifts 2-4" can't be.
fn with_hours(take tokens: List<Token>) -> List<Token> {
  if not tokens.any(token => mentions_a_time(token.word)) { return tokens }

  for at in 0..tokens.size {
    if tokens[at].word is :range(first, last) and (at == 0 or not tokens[at - 1].ends_with_noun) {
      tokens[at].word = :doubtful(first, last)
    }
  }

  tokens
}

fn mentions_a_time(word: Word) -> Bool {
  word.names_a_time() or (word is :condition(condition) and condition.period is not none)
}

// Joins the numbers on both sides of a dash or a "to".
fn with_ranges(tokens: [Token]) -> List<Token> {
  var joined = List<Token>(), at = 0
  while at < tokens.size {
    var token = tokens[at]
    words = tokens[at..].first_items(3).map(each => each.word)
    if words is [:number(first), :dash | :through, :number(last)] {
      token.word = :range(first, last)
      token.end = tokens[at + 2].end
      at += 2
    }

    joined.push(token)
    at += 1
  }

  joined
}

// Other ranges, such as "Thu-Sat", "Thursday to the 16th" and "Friday on", aren't understood, and
// mustn't be read as just the days that they name. Any other dash is a pause.
fn with_runs_of_days(take tokens: List<Token>, reply: Str) -> List<Token> {
  var is_after_shifts = false
  for at in 0..tokens.size {
    following = tokens[at + 1..]
    is_a_run = is_after_shifts and match tokens[at].word {
      :dash | :through => following.first_where(it => it.word is not :filler) is some(next)
        and next.word.names_shifts()
      :filler => tokens[at].spelling(reply) == "on"
        and not (following.first() is some(next)
          and (next.word.begins_target() or next.word is :filler))
      else => false
    }

    if is_a_run { tokens[at].word = :unknown }
    if tokens[at].word is :dash { tokens[at].word = :filler }
    if tokens[at].word is not :filler { is_after_shifts = tokens[at].word.names_shifts() }
  }

  tokens
}

// The dot in "Thurs. and Friday don't work" ends no sentence, so it's joined to its day.
fn with_abbreviations(tokens: [Token], reply: Str) -> List<Token> {
  var joined = List<Token>()
  for at, token in tokens {
    is_inside_a_list = token.word is :full_stop
      and token.spelling(reply) == "."
      and tokens[at + 1..].first_where(it => it.word is not :filler) is some(next)
      and (next.word is :plus | :dash | :through | :too | :date(..)
        or next.word.is_task_or_time()
        or next.spelling(reply) is "and" | "or" | "nor" | "&" | "/" | "," | "(" | ")")

    if is_inside_a_list and edit joined.last() is some(day) and day.is_a_short_day(reply) {
      day.end = token.end
    } else {
      joined.push(token)
    }
  }

  joined
}

fn Token.is_a_short_day(self, reply: Str) -> Bool {
  @word is :days(_) and @spelling(reply).size < "monday".size
}

// Marks each second name for a shift. The brackets around one end no clause.
fn with_glosses(take tokens: List<Token>, reply: Str) -> List<Token> {
  for at in 1..tokens.size {
    previous = tokens[at - 1].word
    if not previous.names_shifts() or tokens[at].word is not :comma | :filler { continue }

    next = tokens[at + 1..].first_where(it => it.word is not :filler)?.word else continue
    mark = tokens[at].spelling(reply)
    if mark == "," and previous is :days(days) and days.first == days.last and next is :date(..) {
      tokens[at].word = :gloss
    } else if mark == ":" and previous.is_numeric() and (next.is_numeric() or next is :noun) {
      tokens[at].word = :gloss
    } else if mark == "(" and next.names_shifts() {
      size = tokens[at + 1..].find_where(it => not is_part_of_a_list(it.word)) else continue
      if tokens[at + 1 + size].spelling(reply) != ")" { continue }
      tokens[at].word = :gloss
      tokens[at + 1 + size].word = :filler
    }
  }

  tokens
}

fn is_part_of_a_list(word: Word) -> Bool {
  word.names_shifts() or word.is_joiner() or word is :filler
}

// The bracket in "(1) and Friday don't work" ends no sentence, unlike that in "4 (not 1) and
// Friday".
fn with_bracketed_numbers(take tokens: List<Token>, reply: Str) -> List<Token> {
  for at in 2..tokens.size - 1 {
    is_inside_a_list = tokens[at - 2].word is :comma | :full_stop
      and tokens[at - 1].word is :number(_)
      and tokens[at].spelling(reply) == ")"
      and tokens[at + 1].word is :also | :otherwise | :too
    if is_inside_a_list { tokens[at].word = :filler }
  }

  tokens
}

// Joins each month to the number on either side of it.
fn with_dates(tokens: [Token]) -> List<Token> {
  var joined = List<Token>()
  for token in tokens {
    if edit joined.last() is some(previous) and date_of(previous.word, token.word) is some(date) {
      previous.word = date
      previous.end = token.end
    } else {
      joined.push(token)
    }
  }

  joined
}

fn date_of(first: Word, second: Word) -> Word? {
  match (first, second) {
    (:number(day) | :date(day, none), :month(month)) => :date(day, month)
    (:month(month), :number(day) | :date(day, none)) => :date(day, month)
    else => none
  }
}
