// With no sample rows, a variable's name is the only hint of whether it's a category.
import unicode

pub const placeholders: List<Text> = ["A", "B", "C"]

const word_breaks = ascii_set("_. `")

const category_words: List<Text> = [
  "arm", "borough", "brand", "category", "channel", "city", "class", "cohort", "country", "county",
  "day", "daypart", "device", "district", "dow", "firm", "gender", "group", "id", "industry",
  "market", "month", "neighborhood", "plan", "platform", "product", "quarter", "race", "region",
  "season", "sector", "segment", "service", "sex", "species", "state", "status", "tier", "type",
  "variant", "vehicle", "weather", "weekday", "zone",
]

const yes_no_words: List<Text> = [
  "after", "airport", "holiday", "peak", "post", "promo", "treat", "treated", "treatment",
  "weekend",
]

// Stand-in levels for a name that sounds like a category, and otherwise none. The last word
// decides, so pickup_zone is a category and zone_population isn't.
pub fn levels_for(name: Str) -> List<Text>? {
  lower = unicode.lower(name)
  words = lower.split_in(word_breaks).filter(word => not word.is_empty())
  last = try words.last()
  if yes_no_words.has(last) or words[0] is "is" | "has" { return ["no", "yes"] }
  if category_words.has(last) { placeholders } else { none }
}
