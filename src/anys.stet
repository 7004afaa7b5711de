// Gives an "any" or an "either" to the list after it. Straight after another list, it would
// otherwise be read as the end of that one, as it is in "Friday any time".

import ./lists { tokens_in_list, opens_with_a_no }
import ./span { Span }
import ./tokens { Token }
import ./vocabulary { Word }

// What's put between an "any" and the list before it.
type Joint =
  // "Not Friday any other day" is read as "Not Friday, any other day".
  | comma
  // After anything but a refusal, one answer or condition may cover both lists.
  | also
  // The "any time" in "Saturday any time Friday works" may go with either day, so each gets one.
  | any_and_also

pub fn with_anys_apart(take tokens: List<Token>, reply: Str) -> List<Token> {
  if not tokens.any(token => token.word is :any_one) { return tokens }
  joints = joints_in(tokens.filter(token => not is_skipped(token.word)), reply)

  var parted = List<Token>()
  for token in tokens {
    if token.word is :any_one and joints.get(token.start) is some(joint) {
      if joint is :any_and_also { parted.push(token) }
      if joint is :comma and parted.last()?.is_a_pause(reply) == true { _ = parted.pop() }

      word = if joint is :comma { Word.comma } else { Word.also }
      parted.push(Token { ..token, word, end: token.start })
    }

    parted.push(token)
  }

  parted
}

// A clause's lists are read without these.
fn is_skipped(word: Word) -> Bool { word.is_courtesy() or word is :filler | :condition(_) }

// Returns the joint for each "any" that needs one, by where it was written.
fn joints_in(tokens: [Token], reply: Str) -> Map<Int, Joint> {
  var joints = Map<Int, Joint>(), at = 0
  while at < tokens.size {
    size = if tokens[at].word is :rest {
      1
    } else {
      tokens_in_list(tokens[..at], tokens[at..], reply)
    }

    (before, list, after) = (tokens[..at], tokens[at..at + size], tokens[at + size..])
    at += max(size, 1)
    if list.is_empty() { continue }

    next = after.find_where(token => token.word is not :apology) else continue
    if after[next].word is not :any_one { continue }

    // "3 :( any other day" refuses 3 as well.
    is_refused = opens_with_a_no(before, reply) or next > 0 or before.last()?.word == :apology
    joint = if begins_with_a_list(after[next + 1..]) {
      joint_between(list, after[next..], is_refused, reply)
    } else if is_plainly_refused(before, list, reply) and is_offered(after[next + 1..]) {
      Joint.comma
    } else {
      none
    }

    if joint is some(found) { joints[after[next].start] = found }
  }

  joints
}

// Takes one list, and the tokens from the "any" that stands between it and the next.
fn joint_between(list: [Token], tokens: [Token], is_refused: Bool, reply: Str) -> Joint? {
  last = try list.last()
  [any_one, next, ..] = tokens else return none
  spelling = any_one.spelling(reply)
  follows_a_pause = not are_side_by_side(last, any_one, reply)

  // "Any other" is one phrase for the "any" and its list.
  needs_a_list = next.start == any_one.start or spelling.ends_with(" of")

  // As in "can't do Friday either - the rest are fine".
  if not (needs_a_list or follows_a_pause or are_side_by_side(any_one, next, reply)) { return none }

  if is_refused { return :comma }
  if needs_a_list or (spelling is "any" | "either" and (follows_a_pause or next.ends_with_noun)) {
    return :also
  }

  // In "Thursday any time Saturday any time", Saturday has its own.
  beyond = tokens[1 + tokens_in_list(tokens[..1], tokens[1..], reply)..]
  has_its_own = beyond.first()?.word == :any_one and not begins_with_a_list(beyond[1..])
  if has_its_own { none } else { :any_and_also }
}

fn begins_with_a_list(tokens: [Token]) -> Bool {
  tokens.first() is some(token) and (token.word.names_shifts() or token.word is :rest)
}

// Saturday isn't, in "Friday no Saturday any time works" and "Not Friday, Saturday any time works".
fn is_plainly_refused(before: [Token], list: [Token], reply: Str) -> Bool {
  opens_with_a_no(before, reply)
    and before.get(before.size - 2)?.word.names_shifts() != true
    and not list.any(token => token.word is :comma)
}

// Takes the tokens after an "any" that has no list, as in "any day but Tuesday is fine".
fn is_offered(tokens: [Token]) -> Bool {
  has_an_exception = tokens.first()?.word == :except
  verb = tokens.first_where(it => {
    not (has_an_exception and (it.word.names_shifts() or it.word is :except | :also | :otherwise))
  })

  verb?.word is some(:answer(:yes, :after))
}

fn are_side_by_side(first: Token, second: Token, reply: Str) -> Bool {
  gap = Span { start: first.end, end: second.start }.text_in(reply).lower_ascii()
  gap.words().all(word => word is "the" | "on")
}
