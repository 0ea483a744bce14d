// Writes the rules' whole numbers in the units that a farmer uses.
import ../rules/treatment { per_milligram }
import ../rules/water { Substance }

// Writes a count of tenths or hundredths as a decimal.
pub fn decimal(count: Int, places: Size) -> Text {
  unit = Int(10).pow(places)
  sign = if count < 0 { "−" } else { "" }
  "{sign}{(count.abs() / unit).with_commas()}.{(count.abs() % unit).zero_pad(places)}"
}

pub fn meters(centimeters: Int) -> Text { "{decimal(centimeters, 2)} m" }

pub fn euros(amount: Int) -> Text { "€{amount.with_commas()}" }

// This rounds down, so that a cap on feeding is never overstated.
pub fn kilograms(grams: Int) -> Text {
  if grams < 1000 { "{grams} g" } else { "{decimal(grams / 100, 1)} kg" }
}

pub fn milligrams(nanograms: Int, substance: Substance) -> Text {
  places = if substance is :oxygen | :ammonia { 2 } else { 1 }
  unit = per_milligram / Int(10).pow(places)
  decimal((nanograms + unit / 2) / unit, places)
}

expect meters(-5) == "−0.05 m" and meters(726) == "7.26 m"
expect kilograms(999) == "999 g" and kilograms(1_234_599) == "1,234.5 kg"
expect milligrams(995_000, :ammonia) == "1.00" and milligrams(58_340_000, :nitrate) == "58.3"
