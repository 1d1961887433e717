// Where a variable is made a number or a category, and a category is given its baseline.
import ./names { ink }
import ../meaning/remarks
import ../model/category { Category }
import ../model/design { Design }
import ../model/variables { Choice, Variable }
import ../workspace

// With more levels than this, buttons would crowd out the rest of the panel.
const max_buttons = 8

pub view VariablesPanel(model: Design) {
  used = model.used_variables()

  <section class="sheet">
    <h2>"Variables and baselines"</h2>
    if used.is_empty() {
      <p class="note">
        "This formula has no variables{if model.expansion.has_effects() { " before the |" } else { "" }}."
      </p>
    }
    for index in used key model.variables[index].label { <Settings model={model} index={index}/> }
  </section>
}

view Settings(model: Design, index: Int) {
  live variable = model.variables[index]
  live choice = workspace.choices.get(@variable.label) else Choice {}

  <div class="variable {ink(index)}" role="group" aria-label={@variable.label}>
    <header>
      <code>{@variable.label}</code>
      <KindSwitch
        variable={@variable}
        on.switch={workspace.choose(@variable.label, Choice { ..@choice, is_category: value })}
      />
    </header>
    if @variable.category is some(kind) {
      if not @variable.has_known_levels {
        <input
          aria-label="Levels of {@variable.label}"
          placeholder="Name its levels, with commas between"
          value={@choice.levels}
          on.input={workspace.choose(@variable.label, Choice { ..@choice, levels: value })}
        />
      }
      <BaselinePicker
        label={@variable.label}
        kind={kind}
        on.pick={workspace.choose(@variable.label, Choice { ..@choice, baseline: value })}
      />
    }
    for field in Set.of(@variable.node.sources()).keys() {
      if remarks.on_notation(@variable, field, model.table) is some(text) {
        <p class="note remark">{text}</p>
      }
      if remarks.on_decimal_mark(@variable, field, model.table) is some(text) {
        <p class="note remark">{text}</p>
      }
    }
    if remark(model, index, @choice) is some(text) { <p class="note remark">{text}</p> }
  </div>
}

view KindSwitch(variable: Variable, on.switch: Bool) {
  is_category = variable.category is not none

  if variable.can_switch {
    <div class="segmented">
      for option in [false, true] key kind_name(option) {
        <button
          class="small"
          aria-label="{kind_name(option)}: {variable.label}"
          aria-pressed={option == is_category}
          on.click={on.switch(option)}
        >
          {kind_name(option)}
        </button>
      }
    </div>
  } else {
    <span class="note">{kind_name(is_category)}</span>
  }
}

fn kind_name(is_category: Bool) -> Text {
  if is_category { "Category" } else { "Number" }
}

view BaselinePicker(label: Str, kind: Category, on.pick: Text) {
  <div class="levels">
    <span class="note">"Baseline"</span>
    if kind.levels.size <= max_buttons {
      for level in kind.levels {
        <button
          class="small"
          aria-label="Make {level} the baseline of {label}"
          aria-pressed={level == kind.baseline_name()}
          on.click={on.pick(level)}
        >
          {level}
        </button>
      }
    } else {
      <select
        aria-label="Baseline of {label}"
        value={kind.baseline_name()}
        on.change={on.pick(value)}
      >
        for level in kind.levels { <option value={level}>{level}</option> }
      </select>
    }
  </div>
}

fn remark(model: Design, index: Int, choice: Choice) -> Text? {
  variable = model.variables[index]
  is_guess = variable.can_switch and not variable.has_known_levels and choice.is_category is none
  kind = variable.category
    else return if is_guess { "A guess, since no sample row has it." } else { none }
  if kind.levels.size == 1 {
    return "With one level, there's nothing to compare. R would refuse it."
  }

  if not model.has_baseline(index) {
    return "Every level has its own column here, so none is left out as a baseline."
  }

  if variable.has_known_levels or not choice.levels.is_blank() {
    none
  } else {
    "These levels are stand-ins."
  }
}
