// The model written out for each group, which shows how the coefficients add up.
import ./names { Beta, Sentence, VariableName }
import ../meaning/groups { Summand }
import ../meaning/wording
import ../model/design { Design }

pub view Equations(model: Design) {
  live listing = groups.list(model)

  <p class="note">
    "Within a group, each yes-or-no column is just 0 or 1, "
    "which leaves this equation for the expected outcome."
    if @listing.1 { " Only the first {groups.max_groups} groups are shown." }
  </p>
  <dl class="sheet">
    for index, group in @listing.0 key index {
      <div>
        <dt><Sentence prose={wording.group_name(model, group.levels)}/></dt>
        <dd>
          <code>{model.outcome()}</code>
          " = "
          if group.summands.is_empty() { "0" }
          for at, summand in group.summands key at {
            if at > 0 { " + " }
            <Product model={model} summand={summand}/>
          }
        </dd>
      </div>
    }
  </dl>
}

view Product(model: Design, summand: Summand) {
  is_sum = summand.columns.size > 1

  if is_sum { "(" }
  for at, column in summand.columns key at {
    if at > 0 { " + " }
    <Beta column={column}/>
  }
  if is_sum { ")" }
  for variable in summand.variables { "·" <VariableName model={model} variable={variable}/> }
}
