// The "all" in "Thanks, all!" or "Hi Sarah and all" may mean the readers or the shifts, so the word
// that would book something is made unknown.

import ./people { is_a_greeting }
import ./tokens { Token }
import ./vocabulary { Word, is_please }

pub fn with_readers_in_doubt(take tokens: List<Token>, reply: Str) -> List<Token> {
  for at in 0..tokens.size {
    (before, token, after) = (tokens[..at], tokens[at], tokens[at + 1..])
    is_in_doubt = match token.word {
      :all | :both => may_be_everyone(before, token, after, reply)
      :rest => may_be_the_others(before, token, after, reply)
      // As in "Hi all but 2".
      :but => last_courtesy(before)?.spelling(reply).ends_with(" all") == true
        and token.spelling(reply) == "but"
        and after.first()?.word.names_shifts() == true
      else => false
    }

    if is_in_doubt { tokens[at].word = :unknown }
  }

  tokens
}

fn may_be_everyone(before: [Token], token: Token, after: [Token], reply: Str) -> Bool {
  spelling = token.spelling(reply)
  is_set_off = before.last() is some(last) and (last.word is :comma or last.is_a_pause(reply))
  if spelling == "all but not" { return is_addressed(before, reply) and not is_set_off }
  if spelling is not "all" | "both" { return false }

  // "All," may open the reply, or follow its greeting.
  if spelling == "all" and after.first()?.is_a_comma(reply) == true {
    end = before.find_last_where(it => it.word is not :comma | :full_stop) else return true
    if is_addressed(before[..end + 1], reply) { return true }
  }

  next = after.first()?.word else Word.full_stop
  stands_alone = next is :full_stop | :comma | :goodbye
    or (after.first() is some(it) and next.is_courtesy() and not is_please(it.spelling(reply)))
  if stands_alone and last_courtesy(before) is some(it) and not is_please(it.spelling(reply)) {
    return true
  }

  // Nobody who writes "Hi Sarah, both fine" is greeting two people.
  is_answered = after.first()?.is_in_words(reply) == true
    and next is :answer(:yes, _)
    and after.get(1)?.word.begins_target() != true
  if spelling == "both" and is_set_off and is_answered { return false }

  is_addressed(before, reply) and not shows_shifts(after, reply)
}

// As in "Thanks Sarah and the others" and "Hi team, and the rest".
fn may_be_the_others(before: [Token], token: Token, after: [Token], reply: Str) -> Bool {
  [.., last, joint] = before else return false
  if joint.word is not :also or token.spelling(reply) == "everything else" { return false }
  if last.is_a_person { return true }

  readers = last_courtesy(before[..before.size - 1]) else return false
  are_people = readers.is_a_person
    or readers.spelling(reply).words().any(word => word is "team" | "everyone" | "all" | "both")
  are_people and not shows_shifts(after, reply)
}

// The courtesy that the tokens end with, or that has just a comma after it.
fn last_courtesy(tokens: [Token]) -> Token? {
  has_a_comma = tokens.last()?.word == :comma
  last = try tokens.get(tokens.size - (if has_a_comma { 2 } else { 1 }))
  if last.word.is_courtesy() { last } else { none }
}

// Whether the tokens end with a greeting, a thank-you, an apology or a name. A comma, a dash, an
// "and" or a smiley may follow it.
fn is_addressed(tokens: [Token], reply: Str) -> Bool {
  for token in reverse tokens {
    if token.is_a_person or token.word is :apology or is_a_greeting(token, reply) { return true }
    is_a_pleasantry = token.word is :courtesy and not is_please(token.spelling(reply))
    if not is_a_pleasantry and not token.word.is_joiner() and token.word is not :filler { break }
  }

  false
}

// Whether the tokens after an "all" show that it means shifts, as "please" and "are fine" do.
fn shows_shifts(after: [Token], reply: Str) -> Bool {
  next = after.first_where(it => it.word is not :filler or it.is_a_pause(reply)) else return false
  match next.word {
    :answer(_, :after | :after_plural) => next.spelling(reply) is not "good" | "great" | "perfect"
    :except | :condition(_) => true
    word => word.names_shifts() or is_please(next.spelling(reply))
  }
}
