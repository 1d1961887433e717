// The model written out for each group, which shows how the coefficients add up.
import ./names { Beta, EffectName, Sentence, VariableName }
import ../meaning/groups { Summand }
import ../meaning/wording
import ../model/design { Design }

pub view Equations(model: Design) {
  live listing = groups.list(model)
  effects = model.groupings.size

  <p class="note">
    "Within a group, each yes-or-no column is just 0 or 1, "
    "which leaves this equation for the expected outcome."
    if @listing.1 { " Only the first {groups.max_groups} groups are shown." }
  </p>
  <dl class="sheet">
    for index, group in @listing.0 key index {
      <div>
        <dt><Sentence prose={wording.group_name(model, group.levels)}/></dt>
        <dd>
          <code>{model.outcome()}</code>
          " = "
          if group.summands.is_empty() and effects == 0 { "0" }
          for effect in 0..effects {
            if effect > 0 { " + " }
            <EffectName model={model} effect={effect}/>
          }
          for at, summand in group.summands key at {
            if at > 0 or effects > 0 { " + " }
            <Product model={model} summand={summand}/>
          }
        </dd>
      </div>
    }
  </dl>
}

view Product(model: Design, summand: Summand) {
  is_sum = summand.columns.size > 1

  if is_sum { "(" }
  for at, column in summand.columns key at {
    if at > 0 { " + " }
    <Beta column={column}/>
  }
  if is_sum { ")" }
  for variable in summand.variables { "·" <VariableName model={model} variable={variable}/> }
}
