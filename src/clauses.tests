import /tests/helpers/samples { week }

fn clauses_in(reply: Str) -> List<Clause> {
  clauses_of(reply, Offer.new(week()) catch _ { panic("the offer is valid") }, [])
}

fn split(reply: Str) -> Text {
  clauses_in(reply).map(it => "{reply[it.phrase.start..it.phrase.end]}").join(" | ")
}

test split {
  " ,. ?"                             => ""
  "Hi! Yes to 1, but not 2."          => "Hi | Yes to 1 | not 2"
  "not 1, 2, and 3"                   => "not 1, 2, and 3"
  "not 1, 2 is fine"                  => "not 1 | 2 is fine"
  "1, 2 and 3 don't work"             => "1, 2 and 3 don't work"
  "yes 1, 2 and 3 don't work"         => "yes 1 | 2 and 3 don't work"
  "yes 1, 2 and 3 weather permitting" => "yes 1, 2 and 3 weather permitting"
  "1 - yes\n2 - no"                   => "1 - yes | 2 - no"
  "not 1\n2"                          => "not 1\n2"
  "not 1. 2"                          => "not 1 | 2"
}

test "a clause knows what came before it, and whether it asks something" {
  clauses = clauses_in("yes 1, not 2, but, 3 works. 4, 5!?")
  expect clauses.map(clause => clause.opening) == [:sentence, :comma, :but, :sentence]
  expect clauses.map(clause => clause.is_question) == [false, false, false, true]
}
