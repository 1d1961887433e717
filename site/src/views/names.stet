// Names and sentences, with each variable in its own color.
import ../formula/terms { Term }
import ../meaning/prose { Prose }
import ../model/design { Design }

const ink_count = 6

pub fn ink(variable: Int?) -> HtmlName {
  if variable is some(index) { "ink-{index % ink_count}" } else { "ink-none" }
}

pub view VariableName(model: Design, variable: Int) {
  <code class="inked {ink(variable)}">{model.variables[variable].label}</code>
}

pub view TermName(model: Design, term: Term) {
  <code>
    if term.is_intercept() { "(Intercept)" }
    for index, variable in term.variables key index {
      if index > 0 { ":" }
      <VariableName model={model} variable={variable}/>
    }
  </code>
}

pub view ColumnName(model: Design, column: Int) {
  parts = model.columns[column].parts

  <code>
    if parts.is_empty() { "(Intercept)" }
    for index, part in parts key index {
      if index > 0 { ":" <wbr/> }
      <span class="inked {ink(part.variable)}">{model.part_name(part)}</span>
    }
  </code>
}

pub view Beta(column: Int) {
  <span class="beta">"β" <sub>"{column}"</sub></span>
}

pub view Sentence(prose: Prose) {
  for index, phrase in prose.phrases key index {
    match phrase.tone {
      :plain => "{phrase.text}"
      :variable => <code class="inked in-prose {ink(phrase.variable)}">{phrase.text}</code>
      :level => <b class="inked {ink(phrase.variable)}">{phrase.text}</b>
      // A new key makes a new element, so each mention lights up when the baseline changes.
      :baseline => <b
        key={phrase.text}
        class="inked baseline {ink(phrase.variable)}"
        title="The baseline"
      >
        {phrase.text}
      </b>
    }
  }
}

pub view EffectName(model: Design, effect: Int) {
  <span class="effect-name"><code>{model.groupings[effect].label}</code>" effect"</span>
}
