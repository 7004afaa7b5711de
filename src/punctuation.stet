// Finds the dots, commas, colons and brackets that end no clause, since they're inside a name or a
// list.

import ./tokens { Token }
import ./vocabulary { Word }

// The dot in "Thurs. and Friday don't work" ends no sentence, so it's joined to its day.
pub fn with_abbreviations(tokens: [Token], reply: Str) -> List<Token> {
  var joined = List<Token>()
  for at, token in tokens {
    is_inside_a_list = token.word is :full_stop
      and token.spelling(reply) == "."
      and tokens[at + 1..].first_where(it => it.word is not :filler) is some(next)
      and (next.word is :plus | :dash | :through | :too | :date(..)
        or next.word.is_task_or_time()
        or next.spelling(reply) is "and" | "or" | "nor" | "&" | "/" | "," | "(" | ")")

    if is_inside_a_list and edit joined.last() is some(day) and day.is_a_short_day(reply) {
      day.end = token.end
    } else {
      joined.push(token)
    }
  }

  joined
}

// Marks each second name for a shift. The brackets around one end no clause.
pub fn with_glosses(take tokens: List<Token>, reply: Str) -> List<Token> {
  for at in 1..tokens.size {
    previous = tokens[at - 1].word
    if not previous.names_shifts() or tokens[at].word is not :comma | :filler { continue }

    next = tokens[at + 1..].first_where(it => it.word is not :filler)?.word else continue
    mark = tokens[at].spelling(reply)
    if mark == "," and previous is :days(days) and days.first == days.last and next is :date(..) {
      tokens[at].word = :gloss
    } else if mark == ":" and previous.is_numeric() and (next.is_numeric() or next is :noun) {
      tokens[at].word = :gloss
    } else if mark == "(" and next.names_shifts() {
      size = tokens[at + 1..].find_where(it => not is_part_of_a_list(it.word)) else continue
      if tokens[at + 1 + size].spelling(reply) != ")" { continue }
      tokens[at].word = :gloss
      tokens[at + 1 + size].word = :filler
    }
  }

  tokens
}

fn is_part_of_a_list(word: Word) -> Bool {
  word.names_shifts() or word.is_joiner() or word is :filler
}

// The bracket in "(1) and Friday don't work" ends no sentence, unlike that in "4 (not 1) and
// Friday".
pub fn with_bracketed_numbers(take tokens: List<Token>, reply: Str) -> List<Token> {
  for at in 2..tokens.size - 1 {
    is_inside_a_list = tokens[at - 2].word is :comma | :full_stop
      and tokens[at - 1].word is :number(_)
      and tokens[at].spelling(reply) == ")"
      and tokens[at + 1].word is :also | :otherwise | :too
    if is_inside_a_list { tokens[at].word = :filler }
  }

  tokens
}
