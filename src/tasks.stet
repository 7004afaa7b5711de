// Finds the offer's tasks, and their other names, among the pieces of a reply.

import ./offer { Offer }
import ./pieces { Piece, split_pieces, starts_with_keys }
import ./tokenizer { is_known_wording }
import ./tokens { Token }

// One way to write a task, and the shifts that it names.
data Wording { keys: List<Text>, shifts: Frozen<Set<Int>> }

// Joins the pieces of each task into one, or returns none if there aren't any. It takes the tokens
// that the pieces make if no task is known. A task has to explain one of their unknown words, so a
// reply with none is read the same whatever the tasks are called.
pub fn with_tasks(pieces: [Piece], plain: [Token], offer: Offer) -> List<Piece>? {
  unknown =
    Set.of(plain.filter_map(token => if token.word.is_unknown() { token.start } else { none }))
  if unknown.is_empty() { return none }

  unknown_keys =
    Set.of(pieces.filter_map(it => if unknown.has(it.start) { it.key() } else { none }))
  wordings = wordings_by_first_key(offer, unknown_keys)
  if wordings.is_empty() { return none }

  var joined = List<Piece>(), at = 0, has_a_task = false
  while at < pieces.size {
    var piece = pieces[at], size = 1
    if wordings.get(piece.key()) is some(candidates)
        and candidates.first_where(it => starts_with_keys(pieces[at..], it.keys)) is some(longest)
        and pieces[at..].first_items(longest.keys.size) is [.., last]
        and pieces[at..].first_items(longest.keys.size).any(it => unknown.has(it.start)) {
      piece = Piece { spelling: "", start: piece.start, end: last.end, word: :task(longest.shifts) }
      (size, has_a_task) = (longest.keys.size, true)
    }

    joined.push(piece)
    at += size
  }

  if has_a_task { joined } else { none }
}

// Leaves out the wordings that have none of the unknown keys. Each list has its longest first.
fn wordings_by_first_key(offer: Offer, unknown_keys: Set<Text>) -> Map<Text, List<Wording>> {
  var as_written = Map<Text, Set<Int>>()
  for index, shift in offer.shifts {
    as_written.get_or_insert(shift.task, Set()).add(index + 1)
    for name in shift.other_names { as_written.get_or_insert(name, Set()).add(index + 1) }
  }

  var shifts_by_keys = Map<List<Text>, Set<Int>>()
  for name, shifts in as_written {
    keys = split_pieces(name).map(piece => piece.key())
    if not keys.any(key => unknown_keys.has(key)) or is_known_wording(name) { continue }
    shifts_by_keys.get_or_insert(keys, Set()).add_all(shifts)
  }

  var wordings = Map<Text, List<Wording>>()
  for keys, shifts in shifts_by_keys {
    first = keys.first() else panic("each wording has an unknown key")
    wordings.get_or_insert(first, []).push(Wording { keys, shifts: Frozen.of(shifts) })
  }

  for _, edit candidates in wordings { candidates.sort_by(wording => -wording.keys.size) }
  wordings
}
