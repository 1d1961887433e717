fn term_of(variables: [Int]) -> Term {
  var term = Term.intercept()
  for variable in variables { term = term.times(Term.single(variable)) }
  term
}

test "an interaction is kept once, however it's ordered" {
  terms = Terms.of([term_of([2, 0, 1]), term_of([1, 2, 0]), term_of([0, 1, 1, 2])])
  expect terms.list.map(term => term.variables) == [[0, 1, 2]]
}

test "simpler terms come first, and ties stay as they were written" {
  terms = Terms.of([term_of([0, 1]), term_of([2]), term_of([]), term_of([0])])
  expect terms.simplest_first().list.map(term => term.variables) == [[], [2], [0], [0, 1]]
}
