// Makes one token of a date that has a month, such as "16 Jan" or "Jan 16th".

import ./tokens { Token }
import ./vocabulary { Word }

// Joins each month to the number on either side of it.
pub fn with_dates(tokens: [Token]) -> List<Token> {
  var joined = List<Token>()
  for token in tokens {
    if edit joined.last() is some(previous) and date_of(previous.word, token.word) is some(date) {
      previous.word = date
      previous.end = token.end
    } else {
      joined.push(token)
    }
  }

  joined
}

fn date_of(first: Word, second: Word) -> Word? {
  match (first, second) {
    (:number(day) | :date(day, none), :month(month)) => :date(day, month)
    (:month(month), :number(day) | :date(day, none)) => :date(day, month)
    else => none
  }
}
