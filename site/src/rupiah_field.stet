// The fields for amounts of money. Each gives its draft just the digits, which the draft tests
// against its type's limits. Each type has its own, since a view can't edit a draft of any type.
import editing { Draft }
import ../../share/haulage { DeliveryCost, VolumeCost }
import ../../share/prices { Amount, Price }

const right_forms = "Write whole rupiah, as in 1.500.000, 1,500,000 or 1500000."

pub view PaymentField(label: Str, edit paid: Draft<Amount?>) {
  <div>
    <label>
      {label}
      <RupiahInput
        typed={@paid.text()}
        form-part={edit @paid}
        autocomplete="off"
        on.input={match digits_of(value) {
          some(digits) => editing.enter(edit @paid, digits, shown: value)
          none => editing.enter_invalid(edit @paid, value)
        }}
      />
    </label>
  </div>
}

pub view PriceInput(label: Str, edit price: Draft<Price>) {
  <RupiahInput
    typed={@price.text()}
    form-part={edit @price}
    aria-label={label}
    required
    on.input={match digits_of(value) {
      some(digits) => editing.enter(edit @price, digits, shown: value)
      none => editing.enter_invalid(edit @price, value)
    }}
  />
}

pub view DeliveryCostField(edit cost: Draft<DeliveryCost>) {
  <div>
    <label>
      "Rupiah for each delivery"
      <RupiahInput
        typed={@cost.text()}
        form-part={edit @cost}
        required
        on.input={match digits_of(value) {
          some(digits) => editing.enter(edit @cost, digits, shown: value)
          none => editing.enter_invalid(edit @cost, value)
        }}
      />
    </label>
  </div>
}

pub view VolumeCostField(edit cost: Draft<VolumeCost>) {
  <div>
    <label>
      "Rupiah for each cubic meter"
      <RupiahInput
        typed={@cost.text()}
        form-part={edit @cost}
        required
        on.input={match digits_of(value) {
          some(digits) => editing.enter(edit @cost, digits, shown: value)
          none => editing.enter_invalid(edit @cost, value)
        }}
      />
    </label>
  </div>
}

view RupiahInput(typed: Str, ...input) {
  <input
    inputmode="numeric"
    value={typed}
    form-problem={if digits_of(typed) is none { right_forms }}
    ...
  />
}

// Takes plain digits, or groups of three that are parted by dots alone or by commas alone.
fn digits_of(entry: Str) -> Text? {
  typed = entry.trim()
  groups = typed.split(if typed.has('.') { '.' } else { ',' }).list()
  if not groups.all(group => group.bytes.all(byte => byte.is_digit())) { return none }
  if groups.size == 1 { return Text(typed) }

  // 0.500 is a fraction.
  is_led = 1 <= groups[0].size <= 3 and not typed.starts_with("0")
  if is_led and groups[1..].all(group => group.size == 3) { groups.join("") } else { none }
}
