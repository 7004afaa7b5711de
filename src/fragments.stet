// Splits a reply's tokens at every break. Each fragment is a clause by itself, until lines.stet or
// lists.stet joins it to the one before.

import ./clauses { Clause, Opening }
import ./lists { Link, links_of }
import ./span { Span }
import ./tokens { Token, have_only_spaces_between }
import ./vocabulary { Word, is_please }

pub fn split_at_breaks(tokens: [Token], reply: Str) -> List<Clause> {
  links = links_of(tokens, reply)

  var fragments = List<Clause>(), opening = Opening.sentence, start = 0, starts_a_line = true
  var link: Link? = none
  for at in 0..=tokens.size {
    ending = tokens.get(at)?.word else Word.full_stop
    if ending is not :full_stop | :question_mark | :comma | :but { continue }

    inside = tokens[start..at]
    words = inside.map(token => token.word).filter(word => word is not :filler)
    if not words.is_empty() {
      phrase = Span { start: inside[0].start, end: inside[inside.size - 1].end }
      goodbye_start = inside.first_where(token => token.word is :goodbye)?.start
      fragments.push(Clause {
        words,
        phrase,
        opening,
        link,
        has_a_comma_in_doubt: link == :in_doubt,
        is_question: false,
        is_dotted: inside[0].is_dotted,
        has_please: says_please(inside, reply),
        may_lack_a_mark: may_lack_a_mark(inside, reply),
        goodbye_start,
        starts_a_line,
        has_a_tick_or_cross: inside.any(it => it.word is :answer(..) and not it.is_in_words(reply)),
        pasted: inside.filter_map(token => if token.is_pasted {
          token.word.bounds()?.0
        } else {
          none
        }),
      })

      (opening, link, starts_a_line) = (:comma, none, false)
    }

    if ending is :question_mark and edit fragments.last() is some(asked) {
      asked.is_question = true
      asked.phrase.end = tokens[at].end
    }

    if ending is :but { opening = :but } else if ending is not :comma { opening = :sentence }
    if tokens.get(at) is some(token) {
      if reply.get(token.start) == '\n' { starts_a_line = true }
      if links.get(token.start) is some(found) { (opening, link) = (:comma, found) }
    }

    start = at + 1
  }

  fragments
}

fn says_please(tokens: [Token], reply: Str) -> Bool {
  tokens.any(token => {
    token.word is :courtesy | :answer(:yes, :before)
      and token.spelling(reply).words().any(is_please)
  })
}

// "No 2" may be short of the dot in "No. 2", and "Friday Saturday" of a comma.
fn may_lack_a_mark(tokens: [Token], reply: Str) -> Bool {
  for at in 1..tokens.size {
    (first, second) = (tokens[at - 1], tokens[at])
    is_numeric = second.word.is_numeric()
    if is_numeric and first.word is :answer(:no, _) and first.spelling(reply) == "no" {
      return true
    }

    is_a_pair = (is_numeric and first.word.is_numeric())
      or (first.word is :days(_) and second.word is :days(_))
    if is_a_pair and have_only_spaces_between(first, second, reply) { return true }
  }

  false
}
