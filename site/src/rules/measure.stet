// Writes a length as a dimension line would, in the unit that suits it.
pub fn measurement(centimeters: Int) -> Text {
  if centimeters < 100 { return "{centimeters} cm" }
  if centimeters < 100_000 { return in_tenths(centimeters / 10, "m") }
  in_tenths(centimeters / 10_000, "km")
}

fn in_tenths(tenths: Int, unit: Str) -> Text { "{tenths / 10}.{tenths % 10} {unit}" }

expect [99, 100, 1_456, 99_999, 100_000, 41_230_000].map(measurement)
  == ["99 cm", "1.0 m", "14.5 m", "999.9 m", "1.0 km", "412.3 km"]

// What's left of a length once it has been written down.
pub fn as_written(centimeters: Int) -> Int {
  claim measurement(result) == measurement(centimeters)

  last_digit = if centimeters < 100 { 1 } else if centimeters < 100_000 { 10 } else { 10_000 }
  centimeters - centimeters % last_digit
}

expect [99, 109, 1_456, 99_999, 100_000, 326_400].map(as_written)
  == [99, 100, 1_450, 99_990, 100_000, 320_000]

// How many times its actual size a thing is said to be.
pub fn scale(told: Int, actual: Int) -> Int {
  require told >= 0 and actual > 0

  // No whole number is nearer.
  claim -actual <= 2 * (result * actual - told) <= actual

  (told + actual / 2) / actual
}
