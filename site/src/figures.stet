// How the screens write numbers.
import locale
import ../../share/timber { Measures }

// This and `dimensions` put a no-break space before the unit, so that a line never ends there.
pub fn cubic_meters(liters: Int) -> Text {
  "{locale.number(F64(liters) / 1_000.0, decimals: 3)}\u{a0}m³"
}

pub fn dimensions(measures: Measures) -> Text { "{measures.diameter} × {measures.length}\u{a0}cm" }

pub fn rupiah(amount: Int) -> Text {
  "{if amount < 0 { "−" } else { "" }}Rp {locale.number(amount.abs())}"
}

pub fn percent(part: Int, whole: Int) -> Text { locale.percent(F64(part) / F64(whole)) }

// Money that was lost or gained, or none if that isn't known.
pub view Change(amount: Int?, if_zero: Str = "No change") {
  match amount {
    none => <span class="muted">"–"</span>
    some(0) => <span class="muted">{if_zero}</span>
    some(gain) if gain > 0 => <span class="success">"+{rupiah(gain)}"</span>
    some(loss) => <span class="danger">{rupiah(loss)}</span>
  }
}

// What was paid for a sale. Another's reads the same whether or not it has been entered.
pub view Payment(paid: Int?, is_own: Bool) {
  if is_own { "{paid.map(rupiah) else "–"}" } else { <span class="muted">"Private"</span> }
}
