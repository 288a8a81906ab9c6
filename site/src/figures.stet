// How the screens write numbers.
import locale
import ../../share/timber { Measures }

pub fn cubic_meters(liters: Int) -> Text {
  "{locale.number(F64(liters) / 1_000.0, decimals: 3)} m³"
}

pub fn dimensions(measures: Measures) -> Text { "{measures.diameter} × {measures.length} cm" }

pub fn rupiah(amount: Int) -> Text { "Rp {locale.number(amount)}" }
