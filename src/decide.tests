fn at(position: Size) -> Span { Span { start: position, end: position } }

fn about(stance: Stance, number: Size) -> Statement {
  Statement { stance, shifts: Set.of([number]), phrase: at(number) }
}

fn status_after(stances: [Stance]) -> Status { status_of(stances.map(it => about(it, 1)), 1) }

test status_after {
  []                          => :unanswered
  [:yes, :yes]                => :accepted
  [:no]                       => :declined
  [:yes, :no]                 => :contradicted
  [:no, :yes]                 => :contradicted
  [:no, :condition]           => :contradicted
  [:yes, :choice]             => :choice
  [:yes, :condition]          => :conditional
  [:choice, :condition]       => :conditional
  [:yes, :unclear(:question)] => :unclear
  [:no, :unclear(:question)]  => :unclear
}

test "an open-ended doubt holds up each yes, and nothing else" {
  doubt = Statement {
    stance: :unclear(:ambiguous),
    shifts: Set(),
    phrase: at(0),
    is_open_ended: true,
  }

  statements = [about(:yes, 1), about(:no, 2), doubt]

  expect [1, 2, 3].map(n => status_of(statements, n)) == [:unclear, :declined, :unanswered]
  expect phrases_about(statements, 1) == [at(0), at(1)]
  expect phrases_about(statements, 2) == [at(2)]
  expect phrases_about(statements, 3).is_empty()
}
