// The fields for amounts of money. `RupiahInput` reads what's typed, and each field only passes the
// result to its draft, which tests it against its type's limits. Each type needs a field of its own
// for that, since neither a view nor a function can take a draft of any type.
import editing { Draft }
import ../../share/haulage { DeliveryCost, VolumeCost }
import ../../share/prices { Amount, Price }

const right_forms = "Write whole rupiah, as in 1.500.000, 1,500,000 or 1500000."

pub view PaymentField(label: Str, edit paid: Draft<Amount?>) {
  <div>
    <label>
      {label}
      <RupiahInput
        typed={@paid.text()}
        form-part={edit @paid}
        autocomplete="off"
        on.amount={editing.enter(edit @paid, value.digits, shown: value.typed)}
        on.wrong_form={editing.enter_invalid(edit @paid, value)}
      />
    </label>
  </div>
}

pub view PriceInput(label: Str, edit price: Draft<Price>) {
  <RupiahInput
    typed={@price.text()}
    form-part={edit @price}
    aria-label={label}
    required
    on.amount={editing.enter(edit @price, value.digits, shown: value.typed)}
    on.wrong_form={editing.enter_invalid(edit @price, value)}
  />
}

pub view DeliveryCostField(edit cost: Draft<DeliveryCost>) {
  <div>
    <label>
      "Rupiah for each delivery"
      <RupiahInput
        typed={@cost.text()}
        form-part={edit @cost}
        required
        on.amount={editing.enter(edit @cost, value.digits, shown: value.typed)}
        on.wrong_form={editing.enter_invalid(edit @cost, value)}
      />
    </label>
  </div>
}

pub view VolumeCostField(edit cost: Draft<VolumeCost>) {
  <div>
    <label>
      "Rupiah for each cubic meter"
      <RupiahInput
        typed={@cost.text()}
        form-part={edit @cost}
        required
        on.amount={editing.enter(edit @cost, value.digits, shown: value.typed)}
        on.wrong_form={editing.enter_invalid(edit @cost, value)}
      />
    </label>
  </div>
}

data TypedAmount { typed: Text, digits: Text }

view RupiahInput(typed: Str, on.amount: TypedAmount, on.wrong_form: Text, ...input) {
  <input
    inputmode="numeric"
    value={typed}
    form-problem={if digits_of(typed) is none { right_forms }}
    on.input={match digits_of(value) {
      some(digits) => on.amount(TypedAmount { typed: value, digits })
      none => on.wrong_form(value)
    }}
    ...
  />
}

// Takes plain digits, or groups of three that are parted by dots alone or by commas alone.
fn digits_of(entry: Str) -> Text? {
  typed = entry.trim()
  groups = typed.split(if typed.has('.') { '.' } else { ',' }).list()
  if not groups.all(group => group.bytes.all(byte => byte.is_digit())) { return none }
  if groups.size == 1 { return Text(typed) }

  // 0.500 is a fraction.
  is_led = 1 <= groups[0].size <= 3 and not typed.starts_with("0")
  if is_led and groups[1..].all(group => group.size == 3) { groups.join("") } else { none }
}
