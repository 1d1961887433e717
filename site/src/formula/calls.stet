// What may stand inside a call such as I(price^2) or log(km), where symbols are plain arithmetic.
import ./syntax { Node }
import ./tokens { Mistake }

pub fn check_variable(node: Node) fails Mistake {
  match node.shape {
    :call(_, argument) => check_arithmetic(argument)
    else => check_arithmetic(node)
  }
}

// Gives the name and the text of a test such as city == "Austin".
pub fn text_test(node: Node) -> (Text, Text)? {
  :binary(:equal | :unequal, left, right) = node.shape else return none
  match (left.shape, right.shape) {
    (:name(name), :quoted(text)) | (:quoted(text), :name(name)) => (name, text)
    else => none
  }
}

fn check_arithmetic(node: Node) fails Mistake {
  if text_test(node) is not none { return }

  match node.shape {
    :name(_) | :number(_) => return
    :quoted(_) => fail node.span.mistake(`Text can only be compared, as in I(city == "Austin").`)
    :dot | :binary(:colon | :within, _, _) =>
      fail node.span.mistake("This shorthand doesn't work inside a function.")
    :call(function, _) if function.makes_category() =>
      fail node.span.mistake("A category can't be used inside another function.")
    :group(inner) | :negative(inner) | :call(_, inner) => check_arithmetic(inner)
    :binary(_, left, right) => {
      check_arithmetic(left)
      check_arithmetic(right)
    }
  }
}
