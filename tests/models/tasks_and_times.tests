// Checks rules 7 to 9 on drawn offers and names. The model comes from the words of NOTES.md, and
// uses none of the library's code.

import /shifts { read_reply }
import /src/offer { Shift }
import /tests/helpers/outcomes { needs_the_coordinator, outcome }
import /tests/helpers/phrasing { jumbles, pick_from, pick_index, pick_phrase, pick_words }
import /tests/helpers/samples { Day, Hours, Slot, offer_of }

table Task | text: Str | other_name: Str {
  sorting  | "Sorting" | "tins"
  packing  | "Packing" | "boxes"
  route    | "Route 2" | "Sunday van"
}

data Job { slot: Slot, task: Task }

type Jobs = List<Job> where 1 <= it.size <= 5

fn offer_for(jobs: [Job]) -> List<Shift> {
  jobs.map(job => {
    Shift { ..offer_of([job.slot])[0], task: job.task.text, other_names: [job.task.other_name] }
  })
}

type Form = start | start_24 | range | bare_start

// A name has a task, a time or both. Its day is written as a date, so it's never in doubt.
data Named { day: Day?, hours: Hours?, form: Form, task: Task?, order: u8 }

fn clock(hour: Int) -> Text {
  "{(hour + 11) % 12 + 1}{if hour % 24 < 12 { "am" } else { "pm" }}"
}

fn Named.text(self) -> Text {
  var words = List<Text>()
  if @day is some(day) { words.push("on {day.date} Jan") }
  if @task is some(task) { words.push(pick_from([task.text, task.other_name], @order)) }

  if @hours is some(hours) {
    words.push(match @form {
      :start => clock(hours.first)
      :start_24 => "{hours.first.zero_pad(2)}:00"
      :range => "{clock(hours.first)} to {clock(hours.end)}"
      :bare_start => "at {(hours.first + 11) % 12 + 1}"
    })
  }

  turn = pick_index(words.size, @order / 2)
  (words[turn..] + words[..turn]).join(" ")
}

// The hours of the day at which its time may begin.
fn Named.starts(self, hours: Hours) -> List<Int> {
  is_either_half = @form is :bare_start or (@form is :start_24 and 10 <= hours.first <= 12)
  if is_either_half { [hours.first % 12, hours.first % 12 + 12] } else { [hours.first] }
}

fn Named.fits(self, job: Job) -> Bool {
  is_on_time = match @hours {
    none => true
    some(hours) if @form is :range => hours == job.slot.hours
    some(hours) => @starts(hours).has(job.slot.hours.first)
  }

  is_on_time and (@day is none or @day == job.slot.day) and (@task is none or @task == job.task)
}

// Whether the job is under way at some moment of its time, by counting off the hours of January.
fn Named.meets(self, job: Job) -> Bool {
  hours = @hours else return false
  length = if @form is :range { hours.end - hours.first } else { 1 }
  midnight = job.slot.day.date * 24

  for date in 1..=31 {
    if @day is some(day) and day.date != date { continue }
    for start in @starts(hours) {
      for hour in start..start + length {
        if midnight + job.slot.hours.first <= date * 24 + hour < midnight + job.slot.hours.end {
          return true
        }
      }
    }
  }

  false
}

// Most drawn names fit nothing, so each is also tried with the day, hours and task of each job.
fn variants(drawn: Named, jobs: [Job]) -> List<Named> {
  fitting = jobs.map(job => Named {
    ..drawn,
    day: drawn.day.map(_ => job.slot.day),
    hours: drawn.hours.map(_ => job.slot.hours),
    task: drawn.task.map(_ => job.task),
  })

  (fitting + [drawn]).filter(name => name.hours is not none or name.task is not none)
}

fn bookable(jobs: [Job], reply: Str) -> List<Job> {
  marks = outcome(offer_for(jobs), reply)
  positions = List.filled_by(jobs.size, at => at)
  positions.filter(at => marks[at] is 'Y' | 'E').map(at => jobs[at])
}

test "a yes to a name books its one shift, or else nothing" (jobs: Jobs, drawn: Named) {
  for name in variants(drawn, jobs) {
    fitting = jobs.filter(job => name.fits(job))
    for frame in ["_", "I can do _ please", "_ is fine", "Nothing but _"] {
      reply = frame.replace("_", name.text())
      is_booked = fitting.size == 1 and not (frame == "Nothing but _" and jobs.size == 1)
      expect (reply, bookable(jobs, reply)) == (reply, if is_booked { fitting } else { [] })
    }

    reply = "Any {name.text()}"
    expect (reply, bookable(jobs, reply)) == (reply, fitting)
  }
}

test "a no to a name declines all its shifts, unless it cuts into another" (
  jobs: Jobs,
  drawn: Named,
) {
  for name in variants(drawn, jobs) {
    reply = "Can't do {name.text()}"
    marks = outcome(offer_for(jobs), reply)
    if jobs.any(job => name.fits(job)) and jobs.all(job => name.fits(job) or not name.meets(job)) {
      expect (reply, marks)
        == (reply, jobs.map(job => if name.fits(job) { "N" } else { "-" }).join(""))
    } else {
      expect (reply, marks.has('N'), bookable(jobs, "{reply}. Yes to 1")) == (reply, false, [])
    }
  }
}

test "a name books no other day than the one that's given with it" (
  jobs: Jobs,
  drawn: Named,
  day: Day,
) {
  for name in variants(Named { ..drawn, day: none }, jobs) {
    for frame in [
      "DAY. NAME please",
      "NAME. DAY",
      "DAY, NAME",
      "NAME, DAY",
      "DAY (NAME)",
      "NAME (DAY)",
      "DAY: NAME",
      "DAY\nNAME",
      "I'm free DAY. Any NAME",
      "All NAME on DAY",
      "DAY please, just NAME",
      "DAY if needed. Yes to NAME",
    ] {
      reply = frame.replace("NAME", name.text()).replace("DAY", "Jan {day.date}")
      strays = bookable(jobs, reply).filter(job => not name.fits(job) or job.slot.day != day)
      expect (reply, strays) == (reply, [])
    }
  }
}

// The drawn offer may have no shift on the day, or none in that part of it.
test "a time that's offered after a no to part of a day books no other day" (
  jobs: Jobs,
  drawn: Named,
  day: Day,
  wording: u8,
) {
  parts = [
    "DAY morning", "DAY pm", "the evening on DAY", "DAY at 9", "5pm on DAY", "DAY (10am-2pm)",
  ]
  part = pick_from(parts, wording).replace("DAY", "Jan {day.date}")
  for name in variants(Named { ..drawn, day: none, hours: drawn.hours else :morning }, jobs) {
    for refusal in ["Can't do _", "_ won't work", "Sorry, I'm busy _", "Not _?"] {
      for offer in [
        " but I can do _", ". _ is fine", " yes to any _", " but _", ". Nothing but _",
      ] {
        reply = refusal.replace("_", part) + offer.replace("_", name.text())
        expect (reply, bookable(jobs, reply).filter(job => job.slot.day != day)) == (reply, [])
      }
    }
  }
}

const refusals: List<Text> = [
  "Not _",
  "I can't do _",
  "_ won't work",
  "No _ please",
  "Can't do _?",
  "_? No",
  "_, no",
  "Sorry, _",
  "Not _ unless needed",
  "Yes to all except _",
  "Anything but _",
  "None of _",
  "Can't see you _",
  "Not 1 or _",
]

test "nobody is booked at a time that they refused" (
  jobs: Jobs,
  drawn: Named,
  wording: u8,
  picks: List<u8>,
) {
  for name in variants(drawn, jobs) {
    refusal = pick_from(refusals, wording).replace("_", name.text())
    others: List<Text> = [
      "The rest are fine", "Yes to all", "Any", "Yes to 1", "Yes to sorting", "Fridays",
    ]
    for other in others + jumbles(picks.first_items(3)) {
      for reply in ["{refusal}. {other}", "{other}. Thanks. {refusal}"] {
        expect (reply, bookable(jobs, reply).filter(job => name.meets(job))) == (reply, [])
      }
    }
  }
}

// Each task is cut from the reply itself, so that it matches and may straddle two known phrases.
test "a reply that needs no coordinator is read the same whatever the tasks are called" (
  jobs: Jobs,
  picks: List<u8>,
  phrase: u16,
  cuts: [(u8, u8); 5],
) {
  known = pick_phrase(phrase)
  blank = offer_of(jobs.map(job => job.slot))
  replies =
    jumbles(picks.first_items(6)) + ["1 {known}", "{known} Friday", "Jan 15 {known}", "1 to 2"]
  for reply in replies {
    before = read_reply(blank, reply)
    if needs_the_coordinator(before) { continue }

    words = reply.words().map(word => "{word}")
    var named = copy blank
    for at, edit shift in named {
      (from, size) = cuts[at]
      shift.task = pick_words(words, from, size)
      shift.other_names = words
    }

    after = read_reply(named, reply)
    expect (reply, after.decisions, after.choices, after.set_aside)
      == (reply, before.decisions, before.choices, before.set_aside)
  }
}
