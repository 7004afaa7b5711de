// Two shifts that overlap are never both booked.

import /shifts { read_reply }
import ./helpers/outcomes { outcome }
import ./helpers/samples { shift_on }

test "a yes to shifts that overlap is a choice between them" {
  shifts = [shift_on(14, 9, 12), shift_on(14, 11, 13), shift_on(14, 13, 15)]
  expect outcome(shifts, "Thursday") == "EEY"
  expect read_reply(shifts, "Thursday").choices == [[1, 2]]
  expect outcome(shifts, "1, maybe 2") == "YC-"
}

test "a shift that runs past midnight overlaps the next day's" {
  expect outcome([shift_on(15, 1, 4), shift_on(14, 22, 2)], "both") == "EE"
  expect outcome([shift_on(15, 2, 4), shift_on(14, 22, 2)], "both") == "YY"
}

test "a shift that overlaps an accepted one can't be picked, and the coordinator sees why" {
  shifts = [shift_on(14, 9, 12), shift_on(14, 11, 13), shift_on(15, 9, 12)]
  reading = read_reply(shifts, "Yes to 1. 2 or 3")
  expect reading.decisions.map(it => it.status) == [:accepted, :contradicted, :choice]
  expect reading.choices == [[3]]
  expect reading.decisions.map(it => it.phrases)
    == [["Yes to 1"], ["Yes to 1", "2 or 3"], ["2 or 3"]]

  // Nothing is booked here, so nothing stands in 2's way.
  expect outcome(shifts, "Maybe 1. Yes to 2 or 3") == "CEE"
}

test "shifts that overlap are in one list, so two picks can't clash" {
  shifts = [shift_on(13, 9, 12), shift_on(14, 22, 2), shift_on(15, 1, 4), shift_on(16, 9, 12)]
  expect read_reply(shifts, "1 or 2. 3 or 4").choices == [[1, 2, 3, 4]]
  expect read_reply(shifts, "1 or 2. 3 or 4. Not 3").choices == [[1, 2], [4]]

  chain = [shift_on(14, 9, 12), shift_on(14, 11, 14), shift_on(14, 13, 16)]
  expect read_reply(chain, "Thursday").choices == [[1, 2, 3]]
}

test "if one of two overlapping yeses is in doubt, the other stands" {
  shifts = [shift_on(16, 22, 10), shift_on(17, 1, 4)]
  expect outcome(shifts, "Yes to 1 and 2. 1 if needed") == "CY"
  expect outcome(shifts, "the rest yes") == "EE"
  expect outcome(shifts, "see you Saturday if needed. Thanks.\nthe rest yes") == "?Y which_shift"
}
