import messages

with Intl = messages.English {}

test "a line can't end between a volume and its unit" { expect cubic_meters(48) == "0.048\u{a0}m³" }

// Every screen writes a log's size with these two.
test "every measure is tied to its unit" (measures: Measures, count: u16) {
  for text in [dimensions(measures), cubic_meters(Int(count) * measures.volume())] {
    (figure, unit) = text.cut_last_text("\u{a0}")
    expect figure.bytes.last()?.is_digit() == true and (unit == "cm" or unit == "m³")
  }
}
