// Steps through the words of one clause.

import ./vocabulary { Word }

pub type Cursor { words: List<Word>, at: Size = 0, mark: Size = 0 } where mark <= at <= words.size

pub fn Cursor.new(take words: List<Word>) -> Cursor { Cursor { words } }

// Returns the next word, or one further on, or none past the end.
pub fn Cursor.peek(self, ahead: Size = 0) -> Word? { @words.get(@at + ahead) }

pub fn Cursor.last(self) -> Word? { @words.last() }

pub fn Cursor.remaining(self) -> [Word] { @words[@at..] }

pub fn Cursor.is_done(self) -> Bool { @at >= @words.size }

pub fn Cursor.advance(edit self, count: Size = 1) {
  if @at + count > @words.size { panic("only words that have been seen are stepped over") }
  @at += count
}

pub fn Cursor.set_mark(edit self) { @mark = @at }

pub fn Cursor.since_mark(self) -> [Word] { @words[@mark..@at] }

// Whether the next word, or one further on, can begin the name of a shift.
pub fn Cursor.sees_shifts(self, ahead: Size = 0) -> Bool {
  @peek(ahead) is some(word) and word.names_shifts()
}

// Whether the next word, or one further on, can begin a list of shifts.
pub fn Cursor.sees_target(self, ahead: Size = 0) -> Bool {
  @peek(ahead) is some(word) and word.begins_target()
}

// Steps over the next word if it's this one, and says whether it was.
pub fn Cursor.accept(edit self, word: Word) -> Bool {
  is_next = @peek() == word
  if is_next { @advance() }
  is_next
}

// Returns the commas and conjunctions that come next.
pub fn Cursor.joiners(self) -> List<Word> {
  var joiners = List<Word>()
  while @peek(joiners.size) is some(word) and word.is_joiner() { joiners.push(word) }
  joiners
}
