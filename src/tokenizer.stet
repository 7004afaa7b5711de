// Turns a reply into tokens, by running each pass in order.

import ./joiners { with_guests, with_n_in_doubt }
import ./matching { match_phrases }
import ./months { with_dates }
import ./offer { Offer }
import ./pastes { with_pasted_lines }
import ./people { with_people }
import ./pieces { Piece, split_pieces, without_list_markers }
import ./punctuation { with_abbreviations, with_bracketed_numbers, with_glosses }
import ./ranges { with_hours, with_ranges, with_runs_of_days }
import ./readers { with_readers_in_doubt }
import ./tasks { with_tasks }
import ./times { with_times }
import ./tokens { Token }

// Tasks and people are found by how the reply reads without them. If there are any, their pieces
// are joined and it's read again.
pub fn tokenize(reply: Str, offer: Offer, people: [Text]) -> List<Token> {
  pieces = with_pasted_lines(without_list_markers(split_pieces(reply)), offer)
  tokens = tokens_with_tasks(pieces, reply, offer)
  joined = with_people(pieces, tokens, people, reply, offer) else return tokens
  tokens_with_tasks(joined, reply, offer)
}

fn tokens_with_tasks(pieces: [Piece], reply: Str, offer: Offer) -> List<Token> {
  plain = tokens_of(pieces, reply)
  if with_tasks(pieces, plain, offer) is some(joined) { tokens_of(joined, reply) } else { plain }
}

pub fn is_known_wording(text: Str) -> Bool {
  not tokens_of(split_pieces(text), text).any(token => token.word.is_unknown())
}

fn tokens_of(pieces: [Piece], reply: Str) -> List<Token> {
  var tokens = match_phrases(pieces)

  // Each pass reads some words by their neighbors, as the passes before it left them.
  tokens = with_dates(tokens)
  tokens = with_times(tokens, reply)
  tokens = with_abbreviations(tokens, reply)
  tokens = with_glosses(tokens, reply)
  tokens = with_bracketed_numbers(tokens, reply)
  tokens = with_ranges(tokens)
  tokens = with_n_in_doubt(tokens, pieces, reply)
  tokens = with_runs_of_days(tokens, reply)
  tokens = with_guests(tokens, reply)
  tokens = with_hours(tokens)
  with_readers_in_doubt(tokens, reply)
}
