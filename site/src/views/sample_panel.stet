// Where sample rows are pasted, typed or opened from a file.
import uploads
import extra/code_view { Mark }
import ../sample/grid { Unreadable }
import ../workspace

pub view SamplePanel() {
  live marks = marks_for(workspace.sample_problem, workspace.rows)

  <uploads.DropZone class="sheet sample" on.files={open_first(value)}>
    <header>
      <h2>"Sample rows"</h2>
      <uploads.FileButton
        class="small"
        accept=".csv,.tsv,.txt"
        multiple={false}
        on.files={open_first(value)}
      >
        "Open a file"
      </uploads.FileButton>
      <button
        class="small"
        disabled={workspace.rows.is_empty()}
        on.click={workspace.replace_rows("", "Cleared the sample rows.")}
      >
        "Clear"
      </button>
    </header>
    <workspace.RowsField marks={@marks} aria-describedby="rows-keys"/>
    if workspace.sample_problem is some(problem) {
      <p class="problem" role="alert">"Line {problem.line}: {problem.message}"</p>
    } else {
      <p class="note">
        "Optional. Paste from a spreadsheet, a CSV file or R, with the names on the first line. "
        "The rows stay in your browser."
      </p>
    }
    <p id="rows-keys" class="note keys">"To leave the rows, press Escape and then Tab."</p>
  </uploads.DropZone>
}

fn open_first(files: [File]) {
  if files.first() is some(file) { workspace.open_file(file) }
}

fn marks_for(problem: Unreadable?, text: Str) -> List<Mark> {
  line = problem?.line else return []
  [Mark { line, start: 0, end: text.lines().get(line - 1)?.size else 0 }]
}
