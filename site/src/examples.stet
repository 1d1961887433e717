// Formulas to start from, each of which shows one thing. Their rows are made up.
import ./draft { Draft }
import ./model/variables { Choice }

const three_cities: Str = embed "examples/three_cities.csv"
const airport_fee: Str = embed "examples/airport_fee.csv"
const fares: Str = embed "examples/fares.csv"
const promotion: Str = embed "examples/promotion.csv"
const rollout: Str = embed "examples/rollout.csv"

pub table Example | title: Str                                      | formula: Str {
  slopes          | "A price slope for each city"                   | "trips ~ price * city + hour"
  promotion       | "Difference in differences"                     | "trips ~ group * period"
  rollout         | "Difference in differences, with fixed effects" | "trips ~ treated * post + price | city + week"
  swallowed_fee   | "Fixed effects swallow a fee"                   | "trips ~ city + price + airport_fee"
  hidden_sum      | "A fare that's a hidden sum"                    | "tip ~ km + minutes + fare"
  elasticities    | "Elasticities, city by city"                    | "log(trips) ~ 0 + city / log(price)"
  twice           | "One interaction, written twice"                | "wait ~ surge * zone + zone:surge"
}

pub fn Example.draft(self) -> Draft {
  var choices = Map<Text, Choice>()

  // By the alphabet, "after" would be the baseline.
  if self == :promotion { choices["period"] = Choice { baseline: "before" } }
  Draft { formula: @formula, rows: rows_for(self).trim(), choices }
}

table rows_for(example: Example) -> Str {
  :slopes                         => three_cities
  :promotion                      => promotion
  :rollout                        => rollout
  :swallowed_fee or :elasticities => airport_fee
  :hidden_sum                     => fares
  :twice                          => ""
}
