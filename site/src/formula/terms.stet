// Terms, and lists of them in which no interaction can appear twice.

// A set of variables that are multiplied together, each known by its position in the formula's list
// of variables. They're kept in order, so that price:city and city:price are the same value.
pub type Term { pub readonly variables: List<Int> }
  claim is_ascending(@variables)

spec fn is_ascending(numbers: [Int]) -> Bool {
  every later in 0..numbers.size {
    every earlier in 0..later { numbers[earlier] < numbers[later] }
  }
}

pub spec fn have_same_variables(a: Term, b: Term) -> Bool {
  a.variables.all(variable => b.variables.has(variable))
    and b.variables.all(variable => a.variables.has(variable))
}

// The intercept is the product of no variables at all.
pub fn Term.intercept() -> Term { Term { variables: [] } }

pub fn Term.single(variable: Int) -> Term { Term { variables: [variable] } }

pub fn Term.is_intercept(self) -> Bool { @variables.is_empty() }

fn Term.include(edit self, variable: Int) {
  claim every other: Int {
    @variables.has(other) == (other == variable or (old @variables).has(other))
  }

  if @variables.has(variable) { return }
  at = @variables.find_where(other => other > variable) else @variables.size
  @variables.insert(at, variable)
}

// The interaction of two terms. A variable that's in both counts once, so price:price is price.
pub fn Term.times(self, other: Term) -> Term {
  claim every variable: Int {
    result.variables.has(variable) == (@variables.has(variable) or other.variables.has(variable))
  }

  var product = copy self
  for variable in other.variables { product.include(variable) }
  product
}

pub proof fn same_variables_make_equal_terms(a: Term, b: Term) {
  claim if have_same_variables(a, b) { a == b }

  if have_same_variables(a, b) {
    same_members_sorted(a.variables, b.variables, (x, y) => x < y)
  }
}

pub proof fn order_does_not_matter(a: Term, b: Term) {
  claim a.times(b) == b.times(a)

  same_variables_make_equal_terms(a.times(b), b.times(a))
}

pub type Terms { pub readonly list: List<Term> }
  // No two terms have the same variables, in whatever order those were written.
  claim every later in 0..@list.size {
    every earlier in 0..later { not have_same_variables(@list[earlier], @list[later]) }
  }

pub fn Terms.new() -> Terms { Terms { list: [] } }

// Keeps the first of each term.
pub fn Terms.of(terms: [Term]) -> Terms {
  claim every term: Term { result.list.has(term) == terms.has(term) }

  var unique = Terms()
  for term in terms { unique.add(term) }
  unique
}

pub fn Terms.add(edit self, term: Term) {
  claim every other: Term {
    @list.has(other) == (other == term or (old @list).has(other))
  }

  prove every other in @list {
    if have_same_variables(other, term) { other == term }
  } by {
    same_variables_make_equal_terms(other, term)
  }

  if not @list.has(term) { @list.push(term) }
}

pub fn Terms.remove(edit self, term: Term) {
  claim every other: Term {
    @list.has(other) == (other != term and (old @list).has(other))
  }

  if @list.find(term) is some(at) { @list.remove(at) }
}

// R's order: the intercept, then single variables, then pairs and so on, each as first written.
pub fn Terms.simplest_first(self) -> Terms {
  claim every term: Term { result.list.has(term) == @list.has(term) }
  claim are_simplest_first(result.list)

  Terms { list: @list.sorted_by(term => term.variables.size) }
}

pub spec fn are_simplest_first(terms: [Term]) -> Bool {
  every later in 0..terms.size {
    every earlier in 0..later { terms[earlier].variables.size <= terms[later].variables.size }
  }
}
