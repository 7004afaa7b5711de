// Decides which commas are inside a list. Ending a clause at one of them would let part of the list
// escape a "not" or an "either" at its other end.
//
// seam_between decides, once the reply is in fragments. It goes by the words on each side of the
// comma, and by the comma's link. links_of finds those beforehand, since it needs the whole list.

import ./clauses { Clause }
import ./counts { may_count_the_next }
import ./offer { Offer }
import ./tokens { Token }
import ./vocabulary { Answer, Word, is_please }

// What goes between two fragments of one clause.
pub data Seam {
  // targets.stet needs the comma to spot a count, as in "2, Tuesday and Friday".
  keeps_a_comma: Bool,
  // The "and" or "or" that the comma stands for.
  conjunction: Word?,
  is_in_doubt: Bool = false,
}

// Takes the clause so far, its last fragment and the next. Returns none if the clause ends there.
pub fn seam_between(clause: Clause, before: Clause, after: Clause, offer: Offer) -> Seam? {
  conjunction = if after.link is some(:stands_for(word)) { word } else { none }
  if continues_condition(clause, after) or shows_one_list(before, after) {
    return Seam { keeps_a_comma: true, conjunction }
  }

  if after.link is none or after.opening is not :comma { return none }

  // Only the link makes one list of them. The comma goes, so a count has to be spotted now.
  Seam { keeps_a_comma: false, conjunction, is_in_doubt: may_count_the_next(before, after, offer) }
}

// A condition that opens a sentence covers all of it, as in "If needed, I can do 1, and 2 works".
fn continues_condition(clause: Clause, after: Clause) -> Bool {
  clause.opening is :sentence
    and after.opening is not :sentence
    and clause.words.first() is some(first)
    and first.is_condition()
}

// Whether the words on each side show that a comma is inside a list, as in "not 1, 2 or 3", and not
// between two clauses, as in "not 1, 2 is fine".
fn shows_one_list(before: Clause, after: Clause) -> Bool {
  if after.opening is not :sentence and after.words.first() == :except { return true }
  if after.opening is not :comma { return false }

  // "See you then, Saturday" is one goodbye.
  if before.words.last() == :goodbye {
    list = after.words.filter(word => not word.is_joiner() and not word.is_courtesy())
    return not list.is_empty() and list.all(word => word.names_a_group() or word.is_quantifier())
  }

  next = after.words[after.words.find_where(word => not word.is_joiner()) else 0..]
  last = before.words.last() else return false
  first = next.first() else return false
  if not last.names_shifts() { return false }

  // As in "1, 2, and both Saturday shifts if needed", but not "2, the rest are no good".
  if first.is_quantifier() {
    return is_only_a_list(before.words) and after.words.any(word => word.is_joiner())
  }

  // An "and" inside a goodbye isn't part of this list.
  listed = next[..next.find(:goodbye) else next.size]
  is_end_of_list =
    listed.any(word => word is :also | :otherwise) and not next.any(word => word is :answer(..))

  first.names_shifts() and (is_only_a_list(before.words) or is_only_a_list(next) or is_end_of_list)
}

fn is_only_a_list(words: [Word]) -> Bool {
  words.all(word => word.names_shifts() or word.is_joiner())
}

// A comma stands for its list's "and" or "or", or else it may or may not end the list.
pub type Link = stands_for(Word) | in_doubt

// What comes just before a list. A plain answer is a yes or a no, in words and with nothing added.
type Lead = nothing | exception | plain(Answer) | other(Answer)

// The answer that comes just after a list.
data Closing { answer: Answer, is_in_words: Bool }

// Returns the link for each comma of a list that ends with "and" or "or", and for each that's in
// doubt, by where it was written.
pub fn links_of(all: [Token], reply: Str) -> Map<Int, Link> {
  tokens = all.filter(token => token.word is not :filler)

  var links = Map<Int, Link>(), at = 0
  while at < tokens.size {
    size = tokens_in_list(tokens[..at], tokens[at..], reply)
    add_links(edit links, tokens[..at], tokens[at..at + size], tokens[at + size..], reply)
    at += max(size, 1)
  }

  links
}

fn add_links(
  edit links: Map<Int, Link>,
  before: [Token],
  list: [Token],
  after: [Token],
  reply: Str,
) {
  if not list.any(token => token.is_a_comma(reply)) { return }
  lead = lead_of(before, reply)
  closing = closing_of(after, lead, reply)

  has_only_a_no = lead is :nothing and closing?.answer == :no
  if (has_only_a_no and may_be_two_lists(before, list, reply))
      or (closing?.answer == :yes and may_be_one_choice(before, list, reply)) {
    for comma in commas_in(list, reply) { links[comma.start] = :in_doubt }
    return
  }

  // The "or" in "1, either 2 or 3" belongs to the "either", but a last no may cover it all.
  parts = list.split_where(token => not has_only_a_no and opens_a_choice(token, reply))
  for at, part in parts {
    own_lead = if at == 0 { lead } else { Lead.nothing }
    own_closing = if at == parts.size - 1 { closing } else { none }
    link = link_in(part, own_lead, own_closing, reply) else continue
    for comma in commas_in(part[..part.find_last_where(is_and_or) else 0], reply) {
      links[comma.start] = link
    }
  }
}

// The no may be for just the 3 in "1 and 2, 3 doesn't work", and in "Hi 2, 3 won't work".
fn may_be_two_lists(before: [Token], list: [Token], reply: Str) -> Bool {
  if list.find_where(is_and_or) is some(at) { return not commas_in(list[at..], reply).is_empty() }

  is_a_bare_pair(list, reply)
    and before.last() is some(token)
    and token.word is :courtesy
    and not is_please(token.spelling(reply))
}

// As in "one of Tuesday, Thursday is fine", but not "one of the Saturday shifts, Friday works too".
fn may_be_one_choice(before: [Token], list: [Token], reply: Str) -> Bool {
  comma = list.find_where(token => token.is_a_comma(reply)) else return false
  is_a_bare_pair(list, reply)
    and before.last() is some(opener)
    and opens_a_choice(opener, reply)
    and not opens_with_a_no(before, reply)
    and list.get(comma - 1)?.ends_with_noun == false
}

// Two names with just a comma between them.
fn is_a_bare_pair(list: [Token], reply: Str) -> Bool {
  commas_in(list, reply).size == 1
    and not list.any(token => is_and_or(token) or token.word.is_quantifier())
}

// Returns none if the commas before the list's last "and" or "or" don't make one list of it.
fn link_in(list: [Token], lead: Lead, closing: Closing?, reply: Str) -> Link? {
  last = try list.find_last_where(is_and_or)
  link: Link = :stands_for(list[last].word)

  // The closing answer of "1, 2 and 3, 4 is fine" needn't be about this list.
  if not commas_in(list[last..], reply).is_empty() { return link }

  // "Maybe 1, and 2 is fine" is two clauses, but "neither 1, nor 2 works" isn't.
  is_a_pair = commas_in(list[..last], reply).size == 1 and list.get(last - 1)?.word == :comma
  end = closing else return if is_a_pair { none } else { link }

  match (lead, end.answer) {
    (:plain(:yes), :no) | (:plain(:no), :yes) if end.is_in_words => none
    (:plain(:no) | :other(:no), :yes) => :in_doubt
    (:exception, :yes) | (:nothing, :no) => link
    _ if is_a_pair => none
    // As one list, "nothing but 1, 2 and 3 are no good" would book all three.
    (:exception, :no) => :in_doubt
    else => link
  }
}

// How many of the tokens make the list that they begin with. It also takes those before them.
pub fn tokens_in_list(before: [Token], tokens: [Token], reply: Str) -> Size {
  claim result <= tokens.size

  if tokens.first()?.word.names_shifts() != true { return 0 }

  var size = 1
  for at in 1..tokens.size {
    (previous, token) = (tokens[at - 1], tokens[at])
    is_inside = match token.word {
      // A line break or a bracket isn't a comma, but may follow one.
      :comma => token.is_a_comma(reply) or previous.word.is_joiner()
      // As in "(1), 2 and 3".
      :full_stop => token.spelling(reply) == ")"
        and previous.word is :number(_)
        and (tokens.get(at - 2) else before.last())?.word is some(:comma | :full_stop)
        and tokens.get(at + 1)?.is_a_comma(reply) == true
      word if word.is_quantifier() => previous.word.is_joiner() or previous.word.is_quantifier()
      word => word.names_shifts() or word.is_joiner()
    }

    if not is_inside { break }

    // "The rest" ends the list in "1, 2 and the rest", but not in "1 and 2, the rest".
    if token.word.names_shifts() or (token.word.is_quantifier() and is_and_or(previous)) {
      size = at + 1
    }
  }

  size
}

// Takes the tokens before a list.
pub fn opens_with_a_no(before: [Token], reply: Str) -> Bool {
  lead_of(before, reply) is :plain(:no) | :other(:no)
}

fn lead_of(before: [Token], reply: Str) -> Lead {
  at = before.find_last_where(it => {
    not it.word.is_quantifier() and not it.word.is_courtesy() and it.word is not :only
  }) else return :nothing

  token = before[at]
  if token.word is :except { return :exception }
  if token.word is :goodbye { return :other(:yes) }
  :answer(answer, :before | :either) = token.word else return :nothing

  // The "no" and the "any" of "neither" begin at the same place.
  has_nothing_added = before[at + 1..].all(it => {
    (it.word.is_quantifier() and it.start != token.start) or is_please(it.spelling(reply))
  })

  is_hedged = answer is :maybe or before.get(at - 1)?.word is some(:answer(:maybe, _))
  is_plain = has_nothing_added and not is_hedged and token.is_in_words(reply)
  if is_plain { :plain(answer) } else { :other(answer) }
}

// Takes the tokens after a list.
fn closing_of(after: [Token], lead: Lead, reply: Str) -> Closing? {
  at = try after.find_where(it => {
    it.word is not :all | :both | :only | :except | :courtesy | :too | :apology
      and not it.word.names_shifts()
  })

  :answer(answer, side) = after[at].word else return none

  // In "not 1, 2 or 3 I can do 4", the yes is for the 4.
  leads_the_next = lead is not :nothing and after[at].word.leads_a_list(after.get(at + 1)?.word)
  if side is :before or leads_the_next { return none }
  Closing { answer, is_in_words: after[at].is_in_words(reply) }
}

fn commas_in(list: [Token], reply: Str) -> List<Token> {
  list.filter(token => token.is_a_comma(reply))
}

fn is_and_or(token: Token) -> Bool { token.word is :also | :otherwise }

// As "either" and "one of" do.
fn opens_a_choice(token: Token, reply: Str) -> Bool {
  token.word is :any_one
    and (token.spelling(reply) == "either" or token.spelling(reply).ends_with(" of"))
}
