// The formula's field, and below it how each piece unfolds into terms.
import ./names { TermName }
import ../formula/expansion { Change, Fate, Step }
import ../formula/syntax { Operator }
import ../formula/terms { Term }
import ../formula/tokens { Mistake }
import ../model/design { Design }
import ../workspace

pub view FormulaPanel() {
  <section class="panel dark">
    <label>
      <span class="caption">"Model formula"</span>
      <textarea
        rows="1"
        spellcheck="false"
        autocapitalize="off"
        placeholder="outcome ~ price * city"
        aria-invalid={workspace.mistake is not none}
        value={workspace.formula}
        on.input={workspace.set_formula(value)}
      ></textarea>
    </label>
    if workspace.mistake is some(mistake) {
      <Complaint mistake={mistake} text={workspace.formula}/>
    }
    if workspace.model is some(model) { <Unfolding model={model}/> }
  </section>
}

view Complaint(mistake: Mistake, text: Str) {
  (start, end) = (mistake.span.start, mistake.span.end)

  <div class="complaint" role="alert">
    <code>{text[..start]}<mark>{text[start..end]}</mark>{text[end..]}</code>
    <p>{mistake.message}</p>
    if workspace.are_choices_to_blame {
      <p>
        <button class="small" on.click={workspace.forget_choices()}>"Reset the variables"</button>
      </p>
    }
    if workspace.model is not none {
      <p class="note">"Still showing " <code>{workspace.last_readable}</code></p>
    }
  </div>
}

view Unfolding(model: Design) {
  steps = model.expansion.steps
  mentions_intercept = steps.any(step => step.changes.any(change => change.term.is_intercept()))

  <ol class="steps" aria-label="How the formula unfolds">
    if not mentions_intercept {
      <li class="step">
        <p><code>"1"</code><small>"implied"</small></p>
        <ul><Chip model={model} change={Change { term: Term.intercept(), fate: :added }}/></ul>
      </li>
    }
    for index, step in steps key index {
      <li class="step">
        <p><code>{step.written}</code><small>{gloss(step)}</small></p>
        <ul>
          for at, change in step.changes key at { <Chip model={model} change={change}/> }
        </ul>
      </li>
    }
    if model.expansion.has_effects() {
      <li class="step">
        <p><code>"|"</code><small>"fixed effects"</small></p>
        <ul>
          for at, step in model.expansion.effect_steps key at {
            <li class="term" class.kept={not step.is_repeat}>
              <b><code>{step.label}</code></b>
              <small>
                {if step.is_repeat { fate_text(:repeated, 0) } else { "no columns" }}
              </small>
            </li>
          }
        </ul>
      </li>
    }
  </ol>
}

view Chip(model: Design, change: Change) {
  width = model.columns.count(column => column.term == change.term)
  is_replaced = model.expansion.is_replaced(change.term)

  <li class="term" class.kept={change.fate == :added and not is_replaced}>
    <b><TermName model={model} term={change.term}/></b>
    <small>
      {if is_replaced { "replaced by fixed effects" } else { fate_text(change.fate, width) }}
    </small>
  </li>
}

fn fate_text(fate: Fate, width: Int) -> Text {
  match fate {
    :added => width.with_noun("column", "columns")
    :removed_later => "removed later"
    :repeated => "already there, kept once"
    :removed => "removed"
    :absent => "wasn't there to remove"
    :out_of_reach => "stays, as it's outside the parentheses"
  }
}

fn gloss(step: Step) -> Text {
  operator = step.operator else return ""

  // This is a common slip, which R accepts without a word.
  if operator == :power and step.changes.size == 1 {
    return "isn't a power: for that, write I({step.written})"
  }

  meaning(operator)
}

table meaning(operator: Operator) -> Str {
  :star   => "each side, and their interaction"
  :colon  => "the interaction alone"
  :slash  => "the left, and the right within it"
  :within => "the left within the right"
  :power  => "all interactions, up to that many at once"
  else    => ""
}
