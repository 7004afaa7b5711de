// How a volunteer reads our messages. The claims on the offer and the confirmation use these terms,
// which share nothing with the code that writes them.

// The 2 in "2) Fri 15 Jan 9am-12pm".
pub spec fn number_on(line: [u8]) -> Int? {
  if line.size > 0 and '0' <= line[0] <= '9' {
    parsed_int(line[..line.find_or_end(')')])
  } else {
    none
  }
}

// The numbers on all of the lines that come under "You're booked for:".
pub spec fn told_booked(lines: [[u8]]) -> [Int] {
  last = lines.last() else return []
  before = lines[..lines.size - 1]
  if number_on(last) is some(number) and is_under_booked(before) {
    told_booked(before) + [number]
  } else {
    told_booked(before)
  }
}

// Whether the last line without a number is that heading.
pub spec fn is_under_booked(lines: [[u8]]) -> Bool {
  last = lines.last() else return false
  if number_on(last) is none {
    last == "You're booked for:"
  } else {
    is_under_booked(lines[..lines.size - 1])
  }
}

// Splitting a message gives back the lines that it was joined from.
pub proof fn lines_read_back(lines: [[u8]]) {
  require lines.size > 0, every line in lines { not line.has('\n') }
  claim lines.join("\n").parts('\n') == lines

  last = lines.size - 1
  if last > 0 { lines_read_back(lines[..last]) }
}

// What follows a line without a number doesn't depend on what came before it.
pub proof fn read_apart(before: [[u8]], after: [[u8]]) {
  require after.size == 0 or number_on(after[0]) is none
  claim told_booked(before + after) == told_booked(before) + told_booked(after)
  claim after.size == 0 or is_under_booked(before + after) == is_under_booked(after)

  if after.size > 0 { read_apart(before, after[..after.size - 1]) }
}
