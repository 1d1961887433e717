// A small diagram of the distance that a coefficient measures. It's the idea, and not the data.
import ./names { ink }
import ../model/design { Design }
import ../model/layout { Part }

const max_label_chars = 10

// The two ends of a move are drawn at these places along the floor.
const left = 36
const right = 108
const floor = 84

pub view Sketch(model: Design, moves: [Part]) {
  if moves.size > 2 { return }

  // The sentence beside it says the same thing.
  <svg class="sketch" viewBox="0 0 184 100" aria-hidden="true">
    <path class="axis" d="M4 4V{floor}H140"/>
    match moves {
      [only] if only.role == :amount => <Slope model={model} move={only}/>
      [only] => <Gap model={model} move={only}/>
      [across, between] => <Interaction model={model} across={across} between={between}/>
      else => {
        <g class="ink-none"><Bar center={72} top={34} is_baseline={true}/></g>
        <Measure x={94} top={34} bottom={floor}/>
      }
    }
  </svg>
}

view Slope(model: Design, move: Part) {
  <g class={ink(move.variable)}><Line from={64} to={24}/></g>
  <path class="guide" d="M{left} 64H{right + 8}"/>
  <Measure x={right + 8} top={24} bottom={64}/>
  <Ticks model={model} move={move}/>
}

view Gap(model: Design, move: Part) {
  <g class={ink(move.variable)}>
    <Bar center={left} top={54} is_baseline={true}/>
    <Bar center={right} top={18} is_baseline={false}/>
  </g>
  <path class="guide" d="M{left} 54H{right + 22}"/>
  <Measure x={right + 22} top={18} bottom={54}/>
  <Ticks model={model} move={move}/>
}

// The dashes show where the upper line would run if there were no interaction.
view Interaction(model: Design, across: Part, between: Part) {
  (lower, upper) = ends_of(model, between)

  <g class={ink(between.variable)}>
    <g class="faint"><Line from={76} to={66}/></g>
    <Line from={58} to={18}/>
    <text x={right + 7} y="70">{lower}</text>
    <text x={right + 7} y="12">{upper}</text>
  </g>
  <path class="guide" d="M{left} 58L{right} 48h8"/>
  <Measure x={right + 8} top={18} bottom={48}/>
  <Ticks model={model} move={across}/>
}

view Line(from: Int, to: Int) {
  <path class="line" d="M{left} {from}L{right} {to}"/>
  <circle cx={left} cy={from} r="3"/>
  <circle cx={right} cy={to} r="3"/>
}

view Bar(center: Int, top: Int, is_baseline: Bool) {
  <rect class.faint={is_baseline} x={center - 17} y={top} width="34" height={floor - top} rx="2"/>
}

view Measure(x: Int, top: Int, bottom: Int) {
  <path class="measure" d="M{x} {top}h5V{bottom}h-5"/>
  <text class="symbol" x={x + 10} y={(top + bottom) / 2 + 5}>"β"</text>
}

view Ticks(model: Design, move: Part) {
  (from, to) = ends_of(model, move)

  <g class={ink(move.variable)} text-anchor="middle">
    <text x={left} y={floor + 13}>{from}</text>
    <text x={right} y={floor + 13}>{to}</text>
  </g>
}

fn ends_of(model: Design, move: Part) -> (Text, Text) {
  if move.role == :amount {
    return (shortened(model.variables[move.variable].subject().label()), "one more")
  }

  (shortened(model.category(move.variable).baseline_name()), shortened(model.level_name(move)))
}

fn shortened(label: Str) -> Text {
  if label.char_count() <= max_label_chars {
    label
  } else {
    "{label.first_chars(max_label_chars - 1)}…"
  }
}
