// The shifts on offer, and how they're written in a text message.

import time
import ./clashes { has_a_hidden_overlap, is_a_hidden_overlap }
import ./messages { lines_read_back, number_on }

pub const minutes_per_day = 24 * 60

// Minutes after midnight, on the clock that the offer shows.
pub type Minute = Int where 0 <= it < minutes_per_day

// A shift whose end is before its start runs past midnight. The task may be empty.
pub data Shift {
  date: time.Date,
  start: Minute,
  end: Minute,
  task: Text,
  // What else a volunteer may call the task. These are never shown.
  other_names: List<Text> = [],
  // How many seconds its clock is ahead of UTC. The two differ if the clocks change during it.
  start_offset: Int = 0,
  end_offset: Int = 0,
}

// The end, in minutes after the midnight before the start.
pub fn Shift.finish(self) -> Int {
  if @end < @start { @end + minutes_per_day } else { @end }
}

// These two count minutes from 1970, so that shifts on different dates can be compared.
pub fn Shift.begins(self) -> Int { @date.day_number() * minutes_per_day + @start }
fn Shift.ends(self) -> Int { @date.day_number() * minutes_per_day + @finish() }

pub fn Shift.is_under_way(self, minute: Int) -> Bool { @begins() <= minute < @ends() }

// One shift may start at the minute that another ends.
pub fn Shift.overlaps(self, other: Shift) -> Bool {
  @is_under_way(other.begins()) or other.is_under_way(@begins())
}

// Seconds from 1970 in UTC. They're wide enough for any offset.
data RealTime { start: i128, end: i128 }

fn Shift.real_time(self) -> RealTime {
  RealTime { start: i128(@begins()) * 60 - @start_offset, end: i128(@ends()) * 60 - @end_offset }
}

// Why an offer was refused. A case's numbers are those of the shifts at fault.
pub type OfferError =
  | no_shifts
  | no_length(Int)
  | unprintable_task(Int)
  // The two really overlap, though their clock times don't.
  | hidden_overlap(Int, Int)

// A shift's number is its position in the list, counted from 1.
pub type Offer { pub readonly shifts: List<Shift> }
  claim every shift in @shifts { shift.start != shift.end and not shift.task.has('\n') }
  claim not has_a_hidden_overlap(@shifts)

pub fn Offer.new(shifts: [Shift]) -> Offer fails OfferError {
  claim fails
    == (shifts.is_empty() or has_a_hidden_overlap(shifts) or any shift in shifts {
      shift.start == shift.end
        or shift.task.char_list().any(c => c.is_unsafe_to_print())
        or any name in shift.other_names { name.char_list().any(c => c.is_unsafe_to_print()) }
    })

  claim if succeeds { result.shifts == shifts }

  if shifts.is_empty() { fail OfferError.no_shifts }
  for index, shift in shifts {
    if shift.start == shift.end { fail OfferError.no_length(index + 1) }

    // A line break in a task could pass for another numbered shift.
    if is_unprintable(shift.task) or shift.other_names.any(name => is_unprintable(name)) {
      fail OfferError.unprintable_task(index + 1)
    }
  }

  // Replies are judged by clock times, so a yes to both of these would book both.
  if hidden_overlap(shifts) is some((first, second)) {
    fail OfferError.hidden_overlap(first + 1, second + 1)
  }

  Offer { shifts: copy shifts }
}

fn is_unprintable(text: Str) -> Bool { text.char_list().any(c => c.is_unsafe_to_print()) }

// Returns the positions of two shifts that really overlap, though their clock times don't.
fn hidden_overlap(shifts: [Shift]) -> (Size, Size)? {
  proved require every shift in shifts { shift.start != shift.end }
  claim (result is none) == not has_a_hidden_overlap(shifts)
  claim if result is some((i, j)) {
    i < j < shifts.size and is_a_hidden_overlap(shifts[i], shifts[j])
  }

  // Most offers are all on one clock, and needn't be searched pair by pair.
  offset = try shifts.first()?.start_offset
  if shifts.all(shift => shift.start_offset == offset and shift.end_offset == offset) {
    return none
  }

  times = shifts.map(shift => shift.real_time())
  for j, later in times {
    for i, earlier in times[..j] {
      is_real = max(earlier.start, later.start) < min(earlier.end, later.end)
      if is_real and not shifts[i].overlaps(shifts[j]) { return (i, j) }
    }
  }

  none
}

pub fn Offer.has(self, number: Int) -> Bool { 1 <= number <= @shifts.size }

pub fn Offer.shift(self, number: Int) -> read Shift {
  if not @has(number) { panic("a shift's number comes from the offer") }
  @shifts[number - 1]
}

pub fn Offer.numbers(self) -> Set<Int> { @numbers_where(_ => true) }

pub fn Offer.numbers_where(self, matches: fn(Shift) -> Bool) -> Set<Int> {
  var numbers = Set<Int>()
  for index, shift in @shifts {
    if matches(shift) { numbers.add(index + 1) }
  }

  numbers
}

pub fn Offer.message(self) -> Text {
  claim result.parts('\n').size == @shifts.size + 2
  claim every number in 1..=@shifts.size { result.parts('\n')[number] == @line(number) }

  listed = List.filled_by(@shifts.size, index => @line(index + 1))
  lines: List<Text> = ["Can you help at the food bank?"] + listed + [@request()]
  proof lines_read_back(lines)
  lines.join("\n")
}

pub fn Offer.request(self) -> Text {
  "Please reply {if @shifts.size == 1 { "yes or no" } else { "with the numbers you can do" }}."
}

// Describes one shift, as in "2) Fri 15 Jan 9am-12:30pm Sorting".
pub fn Offer.line(self, number: Int) -> Text {
  claim number_on(result) == some(number)
  claim not result.has('\n')

  shift = @shift(number)
  when = "{date_text(shift.date)} {clock_text(shift.start)}-{clock_text(shift.end)}"
  if shift.task.is_blank() { "{number}) {when}" } else { "{number}) {when} {shift.task.trim()}" }
}

const weekday_names: [Str; 7] = ["Mon", "Tue", "Wed", "Thu", "Fri", "Sat", "Sun"]

fn date_text(date: time.Date) -> Text {
  claim not result.has('\n')

  month = time.month_names[date.month - 1].first_bytes(3)
  "{weekday_names[date.weekday() - 1]} {date.day} {month}"
}

fn clock_text(minute: Minute) -> Text {
  claim not result.has('\n')

  hour = (minute / 60 + 11) % 12 + 1
  half = if minute < 12 * 60 { "am" } else { "pm" }
  if minute % 60 == 0 { "{hour}{half}" } else { "{hour}:{(minute % 60).zero_pad(2)}{half}" }
}
