// A formula as a tree. As in R, the same tree holds both the shorthand and the arithmetic inside a
// call, so what `*` means depends on where it stands.
import ./tokens { Span }

pub data Formula { response: Node?, predictors: Node, effects: List<FixedEffect> = [] }
pub data Node { shape: Shape, span: Span }

// It has a group for each combination of its fields' values.
pub data FixedEffect { fields: List<Text>, span: Span }

pub type Shape =
  | name(Text)
  | number(Text)
  | quoted(Text)
  | dot
  | group(Node)
  | negative(Node)
  | call(Function, Node)
  | binary(Operator, Node, Node)

pub table Operator | symbol: Str | precedence: Int {
  less             | "<"         | 1
  at_most          | "<="        | 1
  greater          | ">"         | 1
  at_least         | ">="        | 1
  equal            | "=="        | 1
  unequal          | "!="        | 1
  plus             | "+"         | 2
  minus            | "-"         | 2
  star             | "*"         | 3
  slash            | "/"         | 3
  within           | "%in%"      | 4
  colon            | ":"         | 5
  power            | "^"         | 6
}

pub table Function | written: Str {
  as_is            | "I"
  log              | "log"
  log2             | "log2"
  log10            | "log10"
  log1p            | "log1p"
  sqrt             | "sqrt"
  exp              | "exp"
  abs              | "abs"
  factor           | "factor"
  as_factor        | "as.factor"
  categorical      | "C"
}

pub fn Operator.is_comparison(self) -> Bool { @precedence == Operator.equal.precedence }

pub fn Function.makes_category(self) -> Bool { self is :factor | :as_factor | :categorical }

pub fn FixedEffect.label(self) -> Text { @fields.map(field => tokens.write_name(field)).join("^") }

// The node with standard spacing, so that two spellings of a variable get the same label.
pub fn Node.label(self) -> Text {
  match @shape {
    :name(name) => tokens.write_name(name)
    :number(digits) => digits
    :quoted(text) => "\"{text}\""
    :dot => "."
    :group(inner) => "({inner.label()})"
    :negative(inner) => "-{inner.label()}"
    :call(function, argument) => "{function.written}({argument.label()})"
    :binary(operator, left, right) => {
      gap = if operator is :slash | :colon | :power { "" } else { " " }
      "{left.label()}{gap}{operator.symbol}{gap}{right.label()}"
    }
  }
}

// The names of the sample's fields that the node is worked out from.
pub fn Node.sources(self) -> List<Text> {
  claim if @shape is :name(name) { result == [name] }

  match @shape {
    :name(name) => [name]
    :number(_) | :quoted(_) | :dot => []
    :group(inner) | :negative(inner) | :call(_, inner) => inner.sources()
    :binary(_, left, right) => left.sources() + right.sources()
  }
}
