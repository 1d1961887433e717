// Names and sentences, with each variable in its own color.
import ../formula/terms { Term }
import ../model/design { Design }

const ink_count = 6

pub fn ink(variable: Int?) -> HtmlName {
  if variable is some(index) { "ink-{index % ink_count}" } else { "ink-none" }
}

pub view TermName(model: Design, term: Term) {
  <code>
    if term.is_intercept() { "(Intercept)" }
    for index, variable in term.variables key index {
      if index > 0 { ":" }
      <span class="inked {ink(variable)}">{model.variables[variable].label}</span>
    }
  </code>
}
