import messages

with Intl = messages.English {}

test "a line can't end between a volume and its unit" { expect cubic_meters(48) == "0.048\u{a0}m³" }
