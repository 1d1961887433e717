// Expands a formula's shorthand into its terms, and keeps a record of how each one came about.
import ./calls
import ./fixed_effects { FixedEffects }
import ./parser
import ./syntax { FixedEffect, Node, Operator }
import ./terms { Term, Terms, are_simplest_first }
import ./tokens { Mistake, Span }

// Each star doubles the terms, so without a limit a short formula could hang the page.
pub const max_terms = 200

pub type Expansion {
  pub readonly response: Node?,
  // In the order that they're first written. A Term refers to them by position.
  pub readonly variables: List<Node> = [],
  // Beside fixed effects these always have the intercept, though it gets no column.
  pub readonly terms: Terms,
  pub readonly steps: List<Step> = [],
  pub readonly effects: FixedEffects = FixedEffects(),
  pub readonly effect_steps: List<EffectStep> = [],
}
  // A variable that's written twice has one position, so terms that differ also read differently.
  claim @variables.all_distinct(variable => variable.label())

// One of the pieces between a formula's plus and minus signs, and what it did.
pub data Step { written: Text, operator: Operator?, changes: List<Change> }
pub data Change { term: Term, fate: Fate }
pub type Fate = added | removed_later | repeated | removed | absent | out_of_reach

// One of the fixed effects after the bar, as it was written.
pub data EffectStep { label: Text, is_repeat: Bool }

type Expander { expansion: Expansion, fields: [Text] }

// `fields` are the names in the sample's header, which is what a dot stands for.
pub fn expand(text: Str, fields: [Text]) -> Expansion fails Mistake {
  claim if succeeds { are_simplest_first(result.terms.list) }
  claim if succeeds and result.has_effects() { result.terms.list.any(term => term.is_intercept()) }

  formula = parser.parse(text)
  start = Expansion { response: formula.response, terms: Terms.of([Term.intercept()]) }
  var expander = Expander { expansion: start, fields }
  for effect in formula.effects { expander.add_effect(effect) }
  expander.add_pieces(formula.predictors, [])
  if expander.expansion.has_effects() { expander.expansion.terms.add(Term.intercept()) }
  Expansion { ..expander.expansion, terms: expander.expansion.terms.simplest_first() }
}

pub fn Expansion.has_effects(self) -> Bool { not @effects.list.is_empty() }

// Fixed effects replace the intercept.
pub fn Expansion.is_replaced(self, term: Term) -> Bool { @has_effects() and term.is_intercept() }

pub fn Expansion.label(self, term: Term) -> Text {
  if term.is_intercept() { return "(Intercept)" }
  term.variables.map(variable => @variables[variable].label()).join(":")
}

fn Expander.add_effect(edit self, effect: FixedEffect) {
  for field in effect.fields { @check_not_outcome(tokens.write_name(field), effect.span) }
  is_new = @expansion.effects.add(effect)
  @expansion.effect_steps.push(EffectStep { label: effect.label(), is_repeat: not is_new })
}

// `outside` has the terms from before the parentheses that the node is in, which a minus sign can't
// reach: a + (b - a) keeps a. The intercept belongs to the whole formula, so it's never among them.
fn Expander.add_pieces(edit self, node: Node, outside: [Term]) fails Mistake {
  match node.shape {
    :group(inner) => {
      so_far = @expansion.terms.list.filter(term => not term.is_intercept())
      @add_pieces(inner, so_far)
    }
    :binary(:plus, left, right) => {
      @add_pieces(left, outside)
      @add_pieces(right, outside)
    }
    :binary(:minus, left, right) => {
      @add_pieces(left, outside)
      @apply(right, outside, is_subtracted: true)
    }
    :negative(inner) if inner.shape is :number(_) => @apply(inner, outside, is_subtracted: true)
    else => @apply(node, outside)
  }
}

fn Expander.apply(edit self, piece: Node, outside: [Term], is_subtracted: Bool = false) {
  // Adding 0 is another way to subtract 1.
  (named, is_removal) = match piece.shape {
    :number("1") => (Terms.of([Term.intercept()]), is_subtracted)
    :number("0") => (Terms.of([Term.intercept()]), not is_subtracted)
    else => (@terms_of(piece).simplest_first(), is_subtracted)
  }

  var changes = List<Change>()
  for term in named.list {
    fate = if is_removal { @remove(term, outside) } else { @add(term) }
    changes.push(Change { term, fate })
  }

  check_size(@expansion.terms.list.count(term => not @expansion.is_replaced(term)), piece.span)
  sign = if is_subtracted { "- " } else { "" }
  operator = if piece.shape is :binary(outermost, _, _) { some(outermost) } else { none }
  @expansion.steps.push(Step { written: "{sign}{piece.label()}", operator, changes })
}

// The intercept is there from the start, but the first time that it's written isn't a repeat.
fn Expander.add(edit self, term: Term) -> Fate {
  @expansion.terms.add(term)
  addition = Change { term, fate: :added }
  is_repeat = @expansion.steps.any(step => step.changes.has(addition))
  if is_repeat { :repeated } else { :added }
}

fn Expander.remove(edit self, term: Term, outside: [Term]) -> Fate {
  if outside.has(term) { return :out_of_reach }
  if not @expansion.terms.list.has(term) { return :absent }

  @expansion.terms.remove(term)
  for edit step in @expansion.steps {
    for edit change in step.changes {
      if change.term == term and change.fate == :added { change.fate = :removed_later }
    }
  }

  :removed
}

fn Expander.terms_of(edit self, node: Node) -> Terms fails Mistake {
  found = match node.shape {
    :name(_) | :call(_, _) => Terms.of([@term_for(node)])
    :group(inner) => @terms_of(inner)
    :dot => @other_fields(node.span)
    :binary(:power, base, exponent) => power(@terms_of(base), exponent)
    :binary(operator, _, _) if operator.is_comparison() =>
      fail node.span.mistake("A comparison goes inside I(), as in I(hour >= 17).")
    :binary(operator, left, right) => {
      left_terms = @terms_of(left)
      combine(operator, left_terms, @terms_of(right))
    }
    :number(_) => fail node.span.mistake(
      "Only 0 or 1 can stand alone, for the intercept. Arithmetic goes inside I()."
    )
    :negative(_) => fail node.span.mistake("There's nothing here to subtract this from.")
    :quoted(_) => fail node.span.mistake("A name goes in `backticks`, and not in quotes.")
  }

  check_size(found.list.size, node.span)
  found
}

fn Expander.term_for(edit self, variable: Node) -> Term {
  calls.check_variable(variable)
  label = variable.label()
  @check_not_outcome(label, variable.span)

  known = @expansion.variables.find_where(other => other.label() == label)
  if known is none { @expansion.variables.push(variable) }
  Term.single(known else (@expansion.variables.size - 1))
}

fn Expander.check_not_outcome(self, label: Str, span: Span) {
  if @expansion.response?.label() == label {
    fail span.mistake("{label} is the outcome, so it can't also explain itself.")
  }
}

fn Expander.other_fields(edit self, span: Span) -> Terms {
  if @fields.is_empty() {
    fail span.mistake("A dot means every other variable in the sample, so it needs sample rows.")
  }

  taken = (@expansion.response?.sources() else []) + @expansion.effects.fields()
  others = @fields.filter(field => not taken.has(field))

  // One past the limit is enough to have the formula refused.
  Terms.of(others.first_items(max_terms + 1)
    .map(field => @term_for(Node { shape: :name(field), span })))
}

fn combine(operator: Operator, left: Terms, right: Terms) -> Terms {
  match operator {
    :plus => Terms.of(left.list + right.list)
    :minus => Terms.of(left.list.filter(term => not right.list.has(term)))
    :colon => interactions(left, right)
    :star => Terms.of(left.list + right.list + interactions(left, right).list)
    :slash => Terms.of(left.list + interactions(as_one_term(left), right).list)
    :within => interactions(left, as_one_term(right))
    else => panic("{operator.symbol} doesn't combine terms")
  }
}

fn interactions(left: Terms, right: Terms) -> Terms {
  var products = Terms()
  for term in left.list {
    // The formula is about to be refused, so the rest would be wasted work.
    if products.list.size > max_terms { break }
    for other in right.list { products.add(term.times(other)) }
  }

  products
}

fn as_one_term(parts: Terms) -> Terms {
  var whole = Term.intercept()
  for term in parts.list { whole = whole.times(term) }
  Terms.of([whole])
}

// Every interaction of up to `exponent` of the terms.
fn power(base: Terms, exponent: Node) -> Terms {
  count = exponent.label().to_int() else 0
  if count < 1 {
    fail exponent.span.mistake("Outside I(), ^ takes a whole number: how many terms may interact.")
  }

  var found = base
  for _ in 1..min(count, base.list.size) {
    found = interactions(base, found)
    check_size(found.list.size, exponent.span)
  }

  found
}

fn check_size(term_count: Int, span: Span) {
  if term_count > max_terms {
    fail span.mistake("This makes more than {max_terms} terms, which is too many to show.")
  }
}
