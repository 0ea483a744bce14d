// Writes the rules' whole numbers in the units that a farmer uses.
import ../rules/standing { Standing }
import ../rules/water { Substance }

// Writes a count of tenths or hundredths as a decimal.
pub fn decimal(count: Int, places: Size) -> Text {
  unit = Int(10).pow(places)
  sign = if count < 0 { "−" } else { "" }
  "{sign}{(count.abs() / unit).with_commas()}.{(count.abs() % unit).zero_pad(places)}"
}

// The same, without the zeros that end it.
pub fn trimmed(count: Int, places: Size) -> Text {
  if places == 0 { return count.with_commas() }
  if count % 10 == 0 { trimmed(count / 10, places - 1) } else { decimal(count, places) }
}

pub fn meters(centimeters: Int) -> Text { "{decimal(centimeters, 2)} m" }

pub fn euros(amount: Int) -> Text { "€{amount.with_commas()}" }

// This rounds down, so that a cap on feeding is never overstated.
pub fn kilograms(grams: Int) -> Text {
  if grams < 1000 { "{grams} g" } else { "{decimal(grams / 100, 1)} kg" }
}

pub fn to_the_gram(grams: Int) -> Text { "{decimal(grams, 3)} kg" }

// Rounds a count of millionths. It adds places if that would take it onto its limit, or past it.
fn rounded(millionths: Int, least_places: Size, limit: Int?) -> Text {
  for places in least_places..6 {
    unit = Int(10).pow(6 - places)
    shown = (millionths + unit / 2) / unit * unit
    if limit is some(bound) and (shown - bound).clamp(-1, 1) != (millionths - bound).clamp(-1, 1) {
      continue
    }

    return decimal(shown / unit, places)
  }

  decimal(millionths, 6)
}

pub fn density(standing: Standing) -> Text { "{rounded(standing.amount, 1, standing.bound)} kg/m³" }

pub fn milligrams(standing: Standing, substance: Substance) -> Text {
  rounded(standing.amount, if substance is :oxygen | :ammonia { 2 } else { 1 }, standing.bound)
}

expect trimmed(0, 3) == "0" and trimmed(50, 3) == "0.05" and trimmed(2_000_000, 3) == "2,000"
expect meters(-5) == "−0.05 m" and meters(726) == "7.26 m"
expect kilograms(999) == "999 g" and kilograms(1_234_599) == "1,234.5 kg"
expect milligrams(Standing { amount: 995_000 }, :ammonia) == "1.00"
expect milligrams(Standing { amount: 58_340_000 }, :nitrate) == "58.3"
expect rounded(each(6_999_999, 7_000_000, 7_000_001), 1, limit: 7_100_000) == "7.0"
expect rounded(7_000_000, 1, limit: 7_000_000) == "7.0"
expect rounded(7_000_001, 1, limit: 7_000_000) == "7.000001"
expect rounded(6_955_000, 1, limit: 6_970_000) == "6.96"
