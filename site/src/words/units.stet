// Numbers as they're written for a reader.
import ../rules/criteria { Criterion }
import ../rules/scoring { Figure }
import ../rules/street { Metres }
import ../rules/survey { Lux, Survey }
import ../rules/weights { Weights }

pub const reach_explained = "A reach is the distance, in column heights, at which the light on the ground has fallen to a quarter."

// Drops the zeros that end a decimal, so that 12.50 is 12.5 and 12.00 is 12.
fn trimmed(decimal: Str) -> Str {
  decimal.strip_suffix(".00")
    else decimal.strip_suffix(".0")
    else decimal.strip_suffix("0")
    else decimal
}

pub fn metres(distance: Metres) -> Text { "{trimmed("{distance}")} m" }

pub fn pounds(amount: Int) -> Text { "£{amount.with_commas()}" }

pub fn share(weights: Weights, criterion: Criterion) -> Text {
  trimmed("{scoring.share(weights, criterion)}")
}

// A figure is written in full, so that a reader can work out its score.
pub fn figure(criterion: Criterion, amount: Figure) -> Text {
  match criterion {
    :evenness => "{trimmed("{amount}")}%"
    :energy => "{trimmed("{amount}")} kWh"
    :cost if amount.units % 100 == 0 => pounds(amount.units / 100)
    :cost => "£{amount}"
    :spill => "{amount} lux"
  }
}

pub fn darkness(survey: Survey, minimum: Lux) -> Text {
  patches = survey.all_patches(minimum)
  if patches.is_empty() { return "No dark patches" }
  "{survey.dark_metres(minimum)} m dark in {patches.size.with_noun("patch", "patches")}"
}

expect metres(100) == "100 m" and metres(0.5) == "0.5 m"
expect figure(:energy, 80.1) == "80.1 kWh" and figure(:energy, 80.01) == "80.01 kWh"
expect figure(:cost, 1200) == "£1,200" and figure(:cost, 7.5) == "£7.50"
