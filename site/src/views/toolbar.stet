// The buttons beside the page's title.
import icons { Icon }
import widgets/dialog
import widgets/menus
import ../draft { Draft }
import ../examples { Example }
import ../sharing
import ../workspace

table Notation | written: Str    | meaning: Str {
  plus         | "a + b"         | "Both variables."
  colon        | "a:b"           | "Their interaction, which is their product. It's the same as b:a."
  star         | "a * b"         | "Short for a + b + a:b."
  power        | "(a + b + c)^2" | "Each variable, and the interaction of each pair."
  slash        | "a / b"         | "b within each level of a. Short for a + a:b, or a + b %in% a."
  minus        | "- a:b"         | "Takes a term out."
  zero         | "0 + a"         | "Leaves out the intercept. So does a - 1."
  dot          | "."             | "Every variable in the sample but the outcome."
  factor       | "factor(a)"     | "Treats numbers as a category. So does C(a)."
  as_is        | "I(a^2)"        | "Plain arithmetic, or a comparison such as I(hour >= 17)."
  log          | "log(a)"        | "Also log2, log10, log1p, sqrt, exp and abs."
  bar          | "a | b + c"     | "Up to four fixed effects, here b and c, in place of the intercept. A dot leaves them out."
  combined     | "a | b^c"       | "One fixed effect, with a group for each combination of b and c. So is b:c."
}

pub view Toolbar() {
  var shows_notation = false

  <div class="toolbar">
    <menus.Menu class="primary">
      view label() { "Examples" <Icon name={icons.chevron_down}/> }
      for example in Example.all {
        <menus.MenuItem on.click={workspace.open(example.draft(), "Opened an example.")}>
          {example.title}
        </menus.MenuItem>
      }
      <menus.MenuItem on.click={workspace.open(Draft {}, "Cleared the page.")}>
        "Start blank"
      </menus.MenuItem>
    </menus.Menu>
    <button class="ghost" on.click={@shows_notation = true}>
      <Icon name={icons.book_open}/>"Notation"
    </button>
    <button class="ghost" on.click={sharing.copy_link()}>
      <Icon name={icons.link}/>"Copy link"
    </button>
  </div>
  if @shows_notation { <NotationGuide on.close={@shows_notation = false}/> }
}

view NotationGuide(on.close) {
  <dialog.Dialog class="guide" aria-label="Formula notation" on.close={on.close()}>
    <h2>"Formula notation"</h2>
    <p>
      "Formulas are read as R reads them. The outcome goes before the ~, and these go after it."
    </p>
    <dl>
      for entry in Notation.all {
        <dt><code>{entry.written}</code></dt>
        <dd>{entry.meaning}</dd>
      }
    </dl>
    <footer><button on.click={on.close()}>"Close"</button></footer>
  </dialog.Dialog>
}
