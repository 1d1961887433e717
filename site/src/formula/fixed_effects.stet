// The fixed effects after a formula's bar, among which none can appear twice.
import ./syntax { FixedEffect }

pub const max_effects = 4

pub type FixedEffects { pub readonly list: List<FixedEffect> }
  claim @list.size <= max_effects
  // No two have the same fields, in whatever order those were written.
  claim every later in 0..@list.size {
    every earlier in 0..later { not have_same_fields(@list[earlier], @list[later]) }
  }

spec fn have_same_fields(a: FixedEffect, b: FixedEffect) -> Bool {
  every field: Text { a.fields.has(field) == b.fields.has(field) }
}

pub fn FixedEffects.new() -> FixedEffects { FixedEffects { list: [] } }

// Returns false for a repeat, which is left out.
pub fn FixedEffects.add(edit self, effect: FixedEffect) -> Bool {
  spec is_repeat = any other in old @list { have_same_fields(other, effect) }
  claim fails == (not is_repeat and old @list.size == max_effects)
  claim if succeeds { result != is_repeat }
  claim @list == if succeeds and result { old @list + [effect] } else { old @list }

  if @list.any(other => includes(other, effect) and includes(effect, other)) { return false }
  if @list.size == max_effects {
    fail effect.span.mistake(
      "This page unpacks up to {max_effects} fixed effects. Put any more before the |, as categories."
    )
  }

  @list.push(effect)
  true
}

fn includes(whole: FixedEffect, part: FixedEffect) -> Bool {
  part.fields.all(field => whole.fields.has(field))
}

pub fn FixedEffects.fields(self) -> List<Text> { @list.flat_map(effect => effect.fields) }
