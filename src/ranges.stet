// Reads ranges of shifts, such as "2-4", and spots those that may be hours or days.

import ./tokens { Token }
import ./vocabulary { Word }

// Joins the numbers on both sides of a dash or a "to".
pub fn with_ranges(tokens: [Token]) -> List<Token> {
  var joined = List<Token>(), at = 0
  while at < tokens.size {
    var token = tokens[at]
    words = tokens[at..].first_items(3).map(each => each.word)
    if words is [:number(first), :dash | :through, :number(last)] {
      token.word = :range(first, last)
      token.end = tokens[at + 2].end
      at += 2
    }

    joined.push(token)
    at += 1
  }

  joined
}

// Other ranges, such as "Thu-Sat", "Thursday to the 16th" and "Friday on", aren't understood, and
// mustn't be read as just the days that they name. Any other dash is a pause.
pub fn with_runs_of_days(take tokens: List<Token>, reply: Str) -> List<Token> {
  var is_after_shifts = false
  for at in 0..tokens.size {
    following = tokens[at + 1..]
    is_a_run = is_after_shifts and match tokens[at].word {
      :dash | :through => following.first_where(it => it.word is not :filler) is some(next)
        and next.word.names_shifts()
      :filler => tokens[at].spelling(reply) == "on"
        and not (following.first() is some(next)
          and (next.word.begins_target() or next.word is :filler))
      else => false
    }

    if is_a_run { tokens[at].word = :unknown }
    if tokens[at].word is :dash { tokens[at].word = :filler }
    if tokens[at].word is not :filler { is_after_shifts = tokens[at].word.names_shifts() }
  }

  tokens
}

// Once a reply names a day or a time, "2-4" may be hours, though "shifts 2-4" can't be.
pub fn with_hours(take tokens: List<Token>) -> List<Token> {
  if not tokens.any(token => mentions_a_time(token.word)) { return tokens }

  for at in 0..tokens.size {
    if tokens[at].word is :range(first, last) and (at == 0 or not tokens[at - 1].ends_with_noun) {
      tokens[at].word = :doubtful(first, last)
    }
  }

  tokens
}

fn mentions_a_time(word: Word) -> Bool {
  word.names_a_time() or (word is :condition(condition) and condition.period is not none)
}
