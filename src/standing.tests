import ./attempts { Outcome }

fn is_final_after(outcomes: [Outcome]) -> Bool {
  is_final(outcomes.map(outcome => Attempt { runner: "ann", outcome, ms: 1 }))
}

test is_final_after {
  []                                      => false
  [:failed, :failed]                      => false
  [:failed, :lost, :lost, :failed]        => false
  [:failed, :lost, :failed, :failed]      => true
  [:lost, :failed, :lost, :failed, :lost] => true
  [:failed, :passed]                      => true
  [:failed, :skipped]                     => true
  [:passed, :failed]                      => true
}
