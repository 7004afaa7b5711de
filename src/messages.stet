// How a volunteer reads our messages. The claims on the offer and the confirmation use these terms,
// which share nothing with the code that writes them.

// The 2 in "2) Fri 15 Jan 9am-12pm".
pub spec fn number_on(line: [u8]) -> Int? {
  if line.size > 0 and '0' <= line[0] <= '9' {
    parsed_int(line[..line.find_or_end(')')])
  } else {
    none
  }
}

// The numbers on all of the lines that come under "You're booked for:".
pub spec fn told_booked(lines: [[u8]]) -> [Int] {
  last = lines.last() else return []
  before = lines[..lines.size - 1]
  if number_on(last) is some(number) and is_under_booked(before) {
    told_booked(before) + [number]
  } else {
    told_booked(before)
  }
}

// Whether the last line without a number is that heading.
pub spec fn is_under_booked(lines: [[u8]]) -> Bool {
  last = lines.last() else return false
  if number_on(last) is none {
    last == "You're booked for:"
  } else {
    is_under_booked(lines[..lines.size - 1])
  }
}

pub proof fn lines_read_back(lines: [[u8]]) {
  require lines.size > 0, every line in lines { not line.has('\n') }
  claim lines.join("\n").parts('\n') == lines

  last = lines.size - 1
  if last > 0 { lines_read_back(lines[..last]) }
  parts_join(lines[..last].join("\n"), '\n', lines[last])
}

// What follows a line without a number doesn't depend on what came before it.
pub proof fn read_apart(before: [[u8]], after: [[u8]]) {
  require after.size == 0 or number_on(after[0]) is none
  claim told_booked(before + after) == told_booked(before) + told_booked(after)
  claim after.size == 0 or is_under_booked(before + after) == is_under_booked(after)

  if after.size > 0 { read_apart(before, after[..after.size - 1]) }
}

pub proof fn number_reads_from(number: Int, rest: [u8]) {
  require number >= 1
  claim number_on(signed_decimal(number) + [')'] + rest) == some(number)

  int_reads_back(number, 0)
  spec digits = signed_decimal(number)
  prove digits.size > 0 and every c in digits { '0' <= c <= '9' }
  prove (digits + [')'] + rest).find_or_end(')') == digits.size
}

pub proof fn line_break_is_a_char(text: Str) {
  claim if text.has('\n') { utf8_chars(text).has('\n') }

  if text.bytes.find('\n') is some(at) { utf8_chars_cut(text, at) }
}
