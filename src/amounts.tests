// Types amounts into every field that takes one, and reads back what was saved.
import test_tabs { css }
import server/scenarios
import ./buyers
import ./helpers/screens { Interruption, interrupt }
import ./helpers/village { Village, enter_haulage, medium_prices, set_prices }
import ./main { play }
import ./receipts

with scenarios

type Place = new_sale | correction | price | delivery | cubic_meter

// `:refused` has the messages that were shown, and means that nothing was saved.
type Ending = saved(Int?) | refused(List<Text>)

const wrong_form = Ending.refused(["Write whole rupiah, as in 1.500.000, 1,500,000 or 1500000."])
const bad_price = Ending.refused(["Enter a price from 50,000 to 500,000,000 rupiah."])
const bad_delivery = Ending.refused(["Enter an amount from 0 to 100,000,000 rupiah."])
const bad_cubic_meter = Ending.refused(["Enter an amount from 0 to 10,000,000 rupiah."])

fn enter(place: Place, typed: Str, interruption: Interruption? = none) -> Ending {
  village = Village()
  tab = open_form(village, place)
  before = saved_amounts(village, place)
  tab.type(place_label(place), typed)
  if interruption is some(it) { interrupt(tab, it) }
  tab.click(css("form .primary"))
  (after, messages) = (saved_amounts(village, place), tab.texts(css(".field-error, .form-error")))
  if messages.is_empty() { return :saved(after[0]) }
  expect after == before
  :refused(messages)
}

table place_label(place: Place) -> Str {
  :new_sale    => "Rupiah paid, if you know yet"
  :correction  => "Rupiah paid"
  :price       => "Medium A"
  :delivery    => "Rupiah for each delivery"
  :cubic_meter => "Rupiah for each cubic meter"
}

fn open_form(village: Village, place: Place) -> test_tabs.BrowserTab {
  match place {
    :new_sale => {
      _ = village.graded_log(:a)
      tab = village.grower.open_tab("/sales/new?buyer={village.buyer_id}")
      tab.click("Sold log 1 as B")
      tab
    }
    :correction => {
      tab = village.grower.open_tab("/sales/{village.sell([(:a, :b)], paid: 7)}")
      tab.click("Edit grades or payment")
      tab
    }
    :price => {
      // These leave A free to have any price.
      set_prices(village.grader, village.buyer_id, medium_prices(51, 50, 50, 50))
      village.grader.open_tab("/buyers/{village.buyer_id}/prices")
    }
    :delivery | :cubic_meter => {
      enter_haulage(village.grader, village.buyer_id, 7, 7)
      village.grader.open_tab("/buyers/{village.buyer_id}/haulage")
    }
  }
}

fn saved_amounts(village: Village, place: Place) -> List<Int?> {
  report = village.grower.send(Server.buyers.one(village.buyer_id))
  match place {
    :new_sale | :correction => {
      village.grower.send(Server.receipts.list()).map(it => it.paid.map(paid => Int(paid)))
    }
    :price => [report.current?.prices.medium.map(rates => Int(rates.a))]
    :delivery => [report.haulage.map(it => Int(it.per_delivery))]
    :cubic_meter => [report.haulage.map(it => Int(it.per_cubic_meter))]
  }
}

test "an amount is saved as it was typed, with dots, commas or neither" with test_tabs {
  set_time_limit(2m)
  play(() => {
    (typed, amount) = each(
      ("1.500.000", 1_500_000),
      ("1,500,000", 1_500_000),
      ("1500000", 1_500_000),
      ("290.000", 290_000),
      (" 4.500.000 ", 4_500_000),
    )
    expect enter(each(Place.all), typed) == :saved(amount)
  })
}

test "any other use of dots or commas is refused, with a right form" with test_tabs {
  set_time_limit(2m)
  play(() => {
    typed = each("1.5", "1.50.000", "1500.000", "1.500,000", "1.500.000,00", "1,50,000", "0.500")
    expect enter(each(Place.all), typed) == wrong_form
  })
}

test "an amount with dots has the same limits, and only a payment can be left out" with test_tabs {
  set_time_limit(2m)
  play(() => {
    bad_payment = Ending.refused(["Enter an amount in whole rupiah."])
    (place, typed, ending) = each(
      (Place.price, "49.999", bad_price),
      (Place.price, "50.000", Ending.saved(50_000)),
      (Place.price, "500.000.000", Ending.saved(500_000_000)),
      (Place.price, "500.000.001", bad_price),
      (Place.new_sale, "0", Ending.saved(0)),
      (Place.new_sale, "1.000.000.000.000", Ending.saved(1_000_000_000_000)),
      (Place.correction, "1.000.000.000.001", bad_payment),
      (Place.new_sale, "", Ending.saved(none)),
      (Place.correction, "", Ending.saved(none)),
      (Place.correction, " ", Ending.saved(none)),
    )
    expect enter(place, typed) == ending
  })
}

test "an amount of haulage is from 0 to its own limit" with test_tabs {
  set_time_limit(2m)
  play(() => {
    (place, typed, ending) = each(
      (Place.delivery, "0", Ending.saved(0)),
      (Place.delivery, "100.000.000", Ending.saved(100_000_000)),
      (Place.delivery, "100.000.001", bad_delivery),
      (Place.delivery, "-1", wrong_form),
      (Place.cubic_meter, "0", Ending.saved(0)),
      (Place.cubic_meter, "10.000.000", Ending.saved(10_000_000)),
      (Place.cubic_meter, "10.000.001", bad_cubic_meter),
      (Place.cubic_meter, "-1", wrong_form),
    )
    expect enter(place, typed) == ending
  })
}

test "a half-entered amount is read in the same way after a reload" with test_tabs {
  set_time_limit(2m)
  play(() => {
    (typed, ending) = each(("1.500.000", Ending.saved(1_500_000)), ("1,50,000", wrong_form))
    expect enter(each(Place.all), typed, Interruption.reload) == ending
  })
}

table Mark | text: Str {
  dot      | "."
  comma    | ","
}

// A run of digits after a mark. Most are three long, so that many of the amounts are right.
type Group = three(Three) | other(u16) | empty
type Three = Int where 0 <= it <= 999
type Groups = List<(Mark, Group)> where it.size <= 3

test "whatever is typed is saved as that number, or is refused" (
  place: Place,
  first: u16,
  groups: Groups,
) with test_tabs {
  set_time_limit(2m)
  play(() => {
    var typed = "{first}", digits = "{first}", is_right = groups.is_empty() or 1 <= first <= 999
    for (mark, group) in groups {
      run = match group {
        :three(number) => number.zero_pad(3)
        :other(number) => "{number}"
        :empty => ""
      }

      typed.add("{mark.text}{run}")
      digits.add(run)
      is_right = is_right and run.size == 3 and mark == groups[0].0
    }

    ending = enter(place, typed)
    expect ending == match (place, digits.to_int()) {
      _ if not is_right => wrong_form
      (:price, some(amount)) if not 50_000 <= amount <= 500_000_000 => bad_price
      (:delivery, some(amount)) if amount > 100_000_000 => bad_delivery
      (:cubic_meter, some(amount)) if amount > 10_000_000 => bad_cubic_meter
      (_, amount) => :saved(amount)
    }
  })
}
