// Finds the names that greet someone or sign a reply, and the kisses that sign it off. They're all
// courtesies.

import unicode
import ./names { shifts_fitting }
import ./offer { Offer }
import ./pieces { Piece, split_pieces, starts_with_keys }
import ./span { Span }
import ./tokens { Token }
import ./vocabulary { Word, greetings, phrases }

// Joins the pieces of each such name into one, and marks it and each kiss. It takes the tokens that
// the pieces make otherwise, and returns none if there's nothing to mark.
pub fn with_people(
  pieces: [Piece],
  tokens: [Token],
  people: [Text],
  reply: Str,
  offer: Offer,
) -> List<Piece>? {
  ending = ending_of(pieces, tokens)
  if people.is_empty() and not pieces[ending..].any(is_all_x) { return none }
  names = names_by_first_key(people)

  var joined = List<Piece>(), at = 0, has_a_mark = false, is_signed = false
  while at < pieces.size {
    var piece = pieces[at], size = 1
    if names.get(piece.key()) is some(candidates)
        and longest_name(pieces[at..], candidates) is some(length) {
      name = Span { start: piece.start, end: pieces[at + length - 1].end }
      (before, rest) = split_at(piece, tokens)
      is_last = at + length >= ending
      is_in_place = is_greeted(before, pieces.get(at + length), reply)
        or (is_last and may_be_signed(joined, before, name, reply))
      if is_in_place and meaning_of(name, before, rest, is_last, offer) is some(word) {
        // A name that's made unknown may be a shift's.
        is_a_person = word is :courtesy
        piece = Piece { spelling: "", start: name.start, end: name.end, word, is_a_person }
        (size, has_a_mark, is_signed) = (length, true, is_last)
      }
    }

    is_a_kiss = at >= ending
      and is_all_x(piece)
      and (piece.spelling != "x"
        or is_signed
        or not may_be_crossed_out(split_at(piece, tokens).0, reply))
    if is_a_kiss {
      piece = Piece { ..piece, spelling: "", word: :courtesy }
      has_a_mark = true
    }

    joined.push(piece)
    at += size
  }

  if has_a_mark { joined } else { none }
}

// An accent may be typed as part of its letter or after it, so each name is listed both ways.
fn names_by_first_key(people: [Text]) -> Map<Text, List<List<Text>>> {
  var names = Map<Text, List<List<Text>>>()
  for person in people {
    for form in [unicode.nfc(person), unicode.nfd(person)] {
      keys = split_pieces(form).map(piece => piece.key()).filter(key => key != "\n")
      first = keys.first() else continue
      names.get_or_insert(first, []).push(keys)
    }
  }

  names
}

// How many pieces the longest name at their start takes up.
fn longest_name(pieces: [Piece], names: [List<Text>]) -> Int? {
  claim if result is some(size) { 1 <= size <= pieces.size }

  // The longest that matches wins, wherever it stands in the list.
  claim if result is some(size) {
    any keys in names { keys.size == size and starts_with_keys(pieces, keys) }
  }

  claim every keys in names {
    if starts_with_keys(pieces, keys) { keys.size <= (result else 0) }
  }

  var longest = 0
  for keys in names {
    if keys.size > longest and starts_with_keys(pieces, keys) { longest = keys.size }
  }

  if longest > 0 { longest } else { none }
}

// Takes the tokens before a name, and the piece after it.
fn is_greeted(before: [Token], next: Piece?, reply: Str) -> Bool {
  [.., last] = before else return false
  if last.spelling(reply) != "," { return is_a_greeting(last, reply) }

  // In "Thanks, Sarah can do Friday", it may be Sarah who can.
  before is [.., greeting, _] and is_a_greeting(greeting, reply) and next?.spelling != "can"
}

pub fn is_a_greeting(token: Token, reply: Str) -> Bool {
  token.word is :courtesy
    and greetings.has(split_pieces(token.spelling(reply)).map(piece => piece.spelling).join(" "))
}

// Whether a signature may follow these pieces, whose tokens are also given.
fn may_be_signed(pieces: [Piece], tokens: [Token], name: Span, reply: Str) -> Bool {
  last = pieces.last() else return false

  // The mark in "2. Dave" has no piece.
  gap = Span { start: last.end, end: name.start }.text_in(reply)
  is_punctuation(last)
    or gap.has('.')
    or gap.has(')')
    or last.word is some(:courtesy)
    or tokens.last()?.word is some(:courtesy | :too | :goodbye | :apology)
}

// What a name means in the place of a greeting or a signature. It's none if the name is known
// wording that keeps its meaning, as the "Jan" of "Hi Jan 14 please" does.
fn meaning_of(name: Span, before: [Token], rest: [Token], is_last: Bool, offer: Offer) -> Word? {
  // "2. May" is only a date if it's on offer.
  if before.last() is some(date) and date.word is :date(..) and date.end == name.end {
    return if shifts_fitting([date.word], offer).is_empty() { :courtesy } else { none }
  }

  size = rest.partition_point(token => token.end <= name.end)
  own = rest[..size]
  if own.first()?.start != name.start { return none }
  if own.any(token => token.word.is_unknown() and not token.word.is_condition()) {
    return :courtesy
  }

  // "Thu", "Sun" and "Eve" are people's names too.
  [only] = own else return none
  word = only.word
  if only.end != name.end or word is not :days(_) | :task(_) | :period(_, true) { return none }
  if not (is_last or leaves_it_alone(rest[size..])) or carries_on(before, word, offer) {
    return none
  }

  // "Eve" names no shift by itself. A name that does may be either, so it's left to the
  // coordinator.
  if word is :period(..) or shifts_fitting([word], offer).is_empty() { :courtesy } else { :unknown }
}

// As the last word does in "not Fri, Sat", "see you Sat" and "Tuesday please eve".
fn carries_on(before: [Token], word: Word, offer: Offer) -> Bool {
  last = before.last_where(it => it.word is not :filler | :comma | :gloss)?.word else return false
  if last.is_numeric() and word is :period(..) { return ends_in_a_goodbye(before) }
  if last.names_shifts() or last is :goodbye { return true }

  said = before.last_where(it => not may_stand_inside_a_list(it.word))?.word else return false
  if said is :also | :otherwise | :slash { return true }
  word is :period(..)
    and (ends_in_a_goodbye(before)
      or (said.names_a_group() and not shifts_fitting([said, word], offer).is_empty()))
}

fn may_stand_inside_a_list(word: Word) -> Bool {
  word is :filler | :noun | :courtesy | :too | :apology | :condition(_)
}

// As "see you then, please" and "see you Friday morning" do.
fn ends_in_a_goodbye(tokens: [Token]) -> Bool {
  tokens.last_where(it => it.word is not :comma and not may_stand_inside_a_list(it.word))?.word
      == :goodbye
    or tokens.last_where(it => it.word is :goodbye | :comma | :full_stop | :answer(..))?.word
      == :goodbye
}

// Whether the tokens after a name say nothing about it, as in "Hi Thu, 3" and "Hi Thu yes to 3".
fn leaves_it_alone(after: [Token]) -> Bool {
  if after.first()?.word is some(:comma | :full_stop) { return true }
  at = after.find_where(it => not it.word.is_courtesy()) else return false
  after[at].word.leads_a_list(after[at + 1..].first_where(it => it.word is not :filler)?.word)
}

// Where the kisses, punctuation and smileys at the end of the reply begin.
fn ending_of(pieces: [Piece], tokens: [Token]) -> Size {
  claim result <= pieces.size

  last = pieces.find_last_where(piece => {
    not is_punctuation(piece) and not is_smiley(piece) and not may_be_a_kiss(piece, tokens)
  })

  (last else -1) + 1
}

// This takes in the parts of ":-)".
fn is_punctuation(piece: Piece) -> Bool {
  piece.spelling == ":"
    or phrases.get(piece.spelling) is some([:full_stop | :question_mark | :comma | :dash])
}

fn is_smiley(piece: Piece) -> Bool {
  not piece.spelling.is_ascii() and phrases.get(piece.spelling) is some([:courtesy])
}

fn is_all_x(piece: Piece) -> Bool {
  not piece.spelling.is_empty() and piece.spelling.bytes.all(byte => byte == 'x')
}

// The X of a task such as "Route X" is no kiss.
fn may_be_a_kiss(piece: Piece, tokens: [Token]) -> Bool {
  if not is_all_x(piece) { return false }
  token = split_at(piece, tokens).1.first() else return false
  token.start == piece.start and token.word is :unknown
}

// Whether the tokens end with an item of a ticked list, as those before the x in "1 yes, 2 x" do.
fn may_be_crossed_out(tokens: [Token], reply: Str) -> Bool {
  item = tokens.last_where(it => not may_lead_to_a_tick(it, reply)) else return false
  if not item.word.begins_target() { return false }
  if item.is_pasted and tokens.count(it => it.is_pasted) > 1 { return true }

  words = tokens
    .filter(it => not may_lead_to_a_tick(it, reply) and not it.word.is_courtesy())
    .map(it => it.word)
  tick = words.find_last_where(word => word is :answer(..)) else return false
  after = words[tick + 1..]
  words.get(tick - 1)?.begins_target() == true
    and after.find_where(word => word is not :comma | :full_stop) is some(next)
    and next > 0
    and after[next].begins_target()
}

// As in "2 - yes" and "2 (yes)".
fn may_lead_to_a_tick(token: Token, reply: Str) -> Bool {
  token.word is :filler or token.spelling(reply) == "("
}

// The tokens that begin before the piece, and the others.
fn split_at(piece: Piece, tokens: [Token]) -> ([Token], [Token]) {
  at = tokens.partition_point(token => token.start < piece.start)
  (tokens[..at], tokens[at..])
}
