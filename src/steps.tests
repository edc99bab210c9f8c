import ./samples { choice, fact, letters_of, whole }

test "a step's givens are what its evidence asserts, less what it only supposes" {
  listed: Evidence = :listed([fact(2, "AE"), fact(0, "A"), fact(1, "C")])
  expect Step { argument: :look_ahead(choice(0, :a), choice(1, :b), listed), findings: [] }.givens()
    == [fact(2, "AE"), fact(1, "C")]

  only_q2: Evidence = :candidates(whole, letters_of("A"), [1])
  expect Step { argument: :rejection(fact(2, "E"), only_q2), findings: [] }.givens()
    == [fact(0, "BCDE")]
  expect Step { argument: :rejection(fact(2, "A"), only_q2), findings: [] }.givens()
    == [fact(0, "BCDE"), fact(2, "BCDE")]
}

test "a count that's been reached rests on the choice that gives it" {
  argument: Argument = :no_slack(choice(2, :d), :listed([fact(1, "A")]))
  expect Step { argument, findings: [] }.givens() == [fact(2, "D"), fact(1, "A")]
}
