const solved = Outcome.solved("a", :in_place("d/a"))

fn report_of(outcomes: [Outcome]) -> Report {
  Report { only: "a", outcomes: outcomes.map(outcome => (Version(1), outcome)) }
}

fn exit_code_of(outcomes: [Outcome]) -> u8 { report_of(outcomes).exit_code() }

test exit_code_of {
  []                                         => 1
  [solved]                                   => 0
  [solved, :unannounced]                     => 1
  [:solving("a", 1, 2), solved]              => 1
  [:solved("a", :blocked("d/a")), :unannounced] => 2
  [solved, :clash]                           => 2
  [:failed(:wanted), solved]                 => 2
  [:failed(:undecided)]                      => 2
  [:failed(:undecided), solved]              => 0
  [:solving("a", 1, 2), :failed(:undecided)] => 1
}

test "a recording that couldn't be read makes the exit code 2, even if the file is solved" {
  expect Report { ..report_of([solved]), has_failed_read: true }.exit_code() == 2
}

test "a failure has no line, and counts as a find only if it has the wanted name" {
  expect report_of([:failed(:wanted)]).lines() == []
  expect report_of([:failed(:undecided)]).lines() == ["nothing was found for a"]
}
