// Keeps the sample's check up to date. A small sample is checked on the spot, and a large one in a
// worker, so that typing doesn't have to wait for it.
import worker
import ./model/design { Design }
import ./model/variables { Variable }
import ./redundancy/audit { Check }
import ./workspace

// In rows times columns squared, which is how the work grows. A group costs about what a column
// does.
const max_instant_work = 30_000

// Weights can be as long as all their columns' numbers together, so a column of longer numbers than
// this counts as several. A price in cents fits.
const bits_per_column = 16

data Answer { question: Design, check: Check }

var answer: Answer? = none

// This is none while a worker is busy. An answer only counts for the very question that it was
// given, so a verdict is never shown beside other rows or another baseline.
pub live check: Check? = match (workspace.model, @answer) {
  (some(asked), _) if not is_large(asked) => audit.run(asked)
  (some(asked), some(given)) if given.question == asked => given.check
  else => none
}

task check_large_sample {
  restart on workspace.model

  asked = workspace.model else return
  if not is_large(asked) { return }

  // Another key usually comes within this time, and starts the task again.
  await sleep(200ms)
  from_worker = await worker.run(() => audit.run(asked))
  @answer = Answer { question: asked, check: from_worker else audit.run(asked) }
}

fn is_large(model: Design) -> Bool {
  lengths = model.variables.map(variable => longest_in(variable))
  bits = model.columns.sum(
    column => max(
      column.parts.sum(part => if part.role == :amount { lengths[part.variable] } else { 0 }),
      bits_per_column,
    )
  )
  width = bits / bits_per_column + model.groupings.sum(own => own.groups.size)
  model.table.rows.size * width.pow(2) > max_instant_work
}

// In bits, for the numerator and the denominator together.
fn longest_in(variable: Variable) -> Int {
  var most = 0
  for cell in variable.cells {
    some(present) = cell else continue
    some(:exact(own)) = present.number else continue
    most = max(most, own.numerator.magnitude.bit_length() + own.denominator.magnitude.bit_length())
  }

  most
}
