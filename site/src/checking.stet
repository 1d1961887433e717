// Keeps the sample's check up to date. A small sample is checked on the spot, and a large one in a
// worker, so that typing doesn't have to wait for it.
import worker
import ./model/design { Design }
import ./redundancy/audit { Check }
import ./sample { Sample }
import ./workspace

// In rows times columns squared, which is how the work grows.
const max_instant_work = 30_000

data Question { model: Design, table: Sample }
data Answer { question: Question, check: Check }

var answer: Answer? = none

live question: Question? = workspace.model.map(model => Question { model, table: workspace.table })

// This is none while a worker is busy. An answer only counts for the very question that it was
// given, so a verdict is never shown beside other rows or another baseline.
pub live check: Check? = match (@question, @answer) {
  (some(asked), _) if not asked.is_large() => asked.run()
  (some(asked), some(given)) if given.question == asked => given.check
  else => none
}

task check_large_sample {
  restart on @question

  asked = @question else return
  if not asked.is_large() { return }

  // Another key usually comes within this time, and starts the task again.
  await sleep(200ms)
  from_worker = await worker.run(() => asked.run())
  @answer = Answer { question: asked, check: from_worker else asked.run() }
}

fn Question.is_large(self) -> Bool {
  @table.rows.size * @model.columns.size.pow(2) > max_instant_work
}

fn Question.run(self) -> Check { audit.run(@model, @table) }
