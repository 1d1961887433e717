// The exact value that a rounded number stands for, such as log(960000).
import ./ratio { Ratio }
import ../formula/syntax { Function, Operator }

pub type Expression =
  | exact(Ratio)
  | negative(Expression)
  | call(Function, Expression)
  | binary(Operator, Expression, Expression)

// A factor of 1 is left out, and a factor of 0 leaves nothing else.
pub fn Expression.times(take self, take other: Expression) -> Expression {
  if @is_exactly(0) or other.is_exactly(1) { return self }
  if @is_exactly(1) or other.is_exactly(0) { return other }
  :binary(:star, self, other)
}

fn Expression.is_exactly(self, value: Int) -> Bool { self == :exact(Ratio.whole(value)) }

pub fn Expression.text(self) -> Text {
  match self {
    :exact(value) => value.exact_text()
    :negative(inner) => "−{inner.as_operand(Operator.star.precedence)}"
    :call(function, argument) => "{function.written}({argument.text()})"
    :binary(operator, left, right) => {
      // A sum or a product is read from the left, but a tower of powers isn't.
      tighter = operator.precedence + 1
      on_left = if operator == :power { tighter } else { operator.precedence }
      "{left.as_operand(on_left)}{joint(operator)}{right.as_operand(tighter)}"
    }
  }
}

// It goes in parentheses unless it holds together at least as tightly as `precedence`.
fn Expression.as_operand(self, precedence: Int) -> Text {
  text = @text()
  is_loose = match self {
    :exact(_) => text.has('-') or text.has('/')
    :negative(_) => true
    :call(_, _) => false
    :binary(operator, _, _) => operator.precedence < precedence
  }

  if is_loose { "({text})" } else { text }
}

fn joint(operator: Operator) -> Text {
  match operator {
    :minus => " − "
    :star => " × "
    :power => "^"
    else => " {operator.symbol} "
  }
}
