// A card for each fixed effect, in place of one for each of its groups.
import ./names { ColumnName, EffectName, Sentence }
import ../meaning/remarks
import ../meaning/wording
import ../model/design { Design }
import ../model/grouping { Grouping }
import ../redundancy/findings { Finding }

pub view EffectCard(model: Design, effect: Int, flagged: [Finding], is_checked: Bool) {
  absorbed =
    flagged.filter(finding => finding.severity == :absorbed and finding.effects.has(effect))

  <section class="sheet fixed-effect">
    <header>
      <h3><EffectName model={model} effect={effect}/></h3>
      <span class="kind">"Fixed effect"</span>
    </header>
    <p class="allowance"><Sentence prose={wording.allowance(model, effect)}/></p>
    if not absorbed.is_empty() {
      <p class="absorbs">
        "It helps absorb "
        for index, finding in absorbed {
          if index > 0 {
            if index == absorbed.size - 1 { " and " } else { ", " }
          }
          <ColumnName model={model} column={finding.column}/>
        }
        "."
      </p>
    } else if is_checked {
      <p class="absorbs">"It isn't needed to absorb any column."</p>
    }
    <p class="note groups">{census(model.groupings[effect])}</p>
    for field in model.groupings[effect].fields {
      if remarks.on_decimal_mark(field, field.node.sources()[0], model.table) is some(text) {
        <p class="note remark">{text}</p>
      }
    }
  </section>
}

fn census(own: Grouping) -> Text {
  if own.groups.is_empty() {
    return "The page needs sample rows that have it to count its groups."
  }

  lone = own.lone_rows()
  "It has {own.groups.size.with_noun("group", "groups")}, {if lone == 0 { "none" } else { "{lone}" }} with just one row. "
    + "A row that's alone in its group tells nothing about any coefficient."
}
