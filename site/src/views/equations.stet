// The model written out for each segment, which shows how the coefficients add up.
import ./names { Beta, EffectName, Sentence, VariableName }
import ../meaning/segments { Summand }
import ../meaning/wording
import ../model/design { Design }

pub view Equations(model: Design) {
  live listing = segments.list(model)
  effects = model.groupings.size

  <p class="note">
    "Within a group, each yes-or-no column is just 0 or 1, "
    "which leaves this equation for the expected outcome."
    if @listing.1 { " Only the first {segments.max_segments} groups are shown." }
  </p>
  <dl class="sheet">
    for index, segment in @listing.0 key index {
      <div>
        <dt><Sentence prose={wording.segment_name(model, segment.levels)}/></dt>
        <dd>
          <code>{model.outcome()}</code>
          " = "
          if segment.summands.is_empty() and effects == 0 { "0" }
          for effect in 0..effects {
            if effect > 0 { " + " }
            <EffectName model={model} effect={effect}/>
          }
          for at, summand in segment.summands key at {
            if at > 0 or effects > 0 { " + " }
            <Product model={model} summand={summand}/>
          }
        </dd>
      </div>
    }
  </dl>
}

view Product(model: Design, summand: Summand) {
  is_sum = summand.columns.size > 1

  if is_sum { "(" }
  for at, column in summand.columns key at {
    if at > 0 { " + " }
    <Beta column={column}/>
  }
  if is_sum { ")" }
  for variable in summand.variables { "·" <VariableName model={model} variable={variable}/> }
}
