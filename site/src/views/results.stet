// Everything that the page has to say about a model.
import widgets/tabs
import ./coefficients { Coefficients }
import ./duplicates { Duplicates }
import ./equations { Equations }
import ./matrix { Matrix }
import ./summary { Summary }
import ../model/design { Design }
import ../redundancy/audit { Check }
import ../redundancy/findings

table Section  | title: Str {
  coefficients | "Coefficients"
  equations    | "Equations by group"
  matrix       | "Design matrix"
}

var section = Section.coefficients

// `check` is none until it has finished.
pub view Results(model: Design, check: Check?) {
  live flagged = check.map(finished => findings.list(model, finished)) else []

  <Summary model={model} check={check}/>
  if check is some(:done(checked)) {
    <Duplicates model={model} checked={checked} found={@flagged}/>
  }
  <tabs.Tabs
    id="results"
    aria-label="Results"
    items={Section.all}
    selected={@section}
    on.select={@section = value}
  >
    view label(item) { "{item.title}" }
  </tabs.Tabs>
  <tabs.Panel id="results" class="pile">
    match @section {
      :coefficients => <Coefficients
        model={model}
        flagged={@flagged}
        is_checked={check is some(:done(_))}
      />
      :equations => <Equations model={model}/>
      :matrix => if check is some(:done(checked)) {
        <Matrix model={model} checked={checked} flagged={@flagged}/>
      } else if check is not none {
        <p class="empty">"The matrix needs sample rows that have a value for every variable."</p>
      }
    }
  </tabs.Panel>
}
