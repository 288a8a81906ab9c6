// Types amounts into every field that takes a payment or a price, and reads back what was saved.
import test_tabs { css }
import server/scenarios
import ./buyers
import ./main { play }
import ./receipts
import ./sales { Interruption, Village, interrupt }

with scenarios

type Place = new_sale | correction | price

// `:refused` has the messages that were shown, and means that nothing was saved.
type Ending = saved(Int?) | refused(List<Text>)

const wrong_form = Ending.refused(["Write whole rupiah, as in 1.500.000, 1,500,000 or 1500000."])

fn enter(place: Place, typed: Str, interruption: Interruption? = none) -> Ending {
  village = Village()
  tab = open_form(village, place)
  before = saved_amounts(village, place)
  tab.type(place_label(place), typed)
  if interruption is some(it) { interrupt(tab, it) }
  tab.click(css("form .primary"))
  (after, messages) = (saved_amounts(village, place), tab.texts(css(".field-error, .form-error")))
  if messages.is_empty() { return :saved(after[0]) }
  expect after == before
  :refused(messages)
}

table place_label(place: Place) -> Str {
  :new_sale   => "Rupiah paid, if you know yet"
  :correction => "Rupiah paid"
  :price      => "Medium A"
}

fn open_form(village: Village, place: Place) -> test_tabs.BrowserTab {
  match place {
    :new_sale => {
      _ = village.graded_log(:a)
      tab = village.grower.open_tab("/sales/new?buyer={village.buyer_id}")
      tab.click("Sold log 1 as B")
      tab
    }
    :correction => {
      tab = village.grower.open_tab("/sales/{village.sell([(:a, :b)], paid: 7)}")
      tab.click("Edit grades or payment")
      tab
    }
    :price => {
      // These leave A free to have any price.
      buyers.set_prices(village.grader, village.buyer_id, buyers.medium_prices(51, 50, 50, 50))
      village.grader.open_tab("/buyers/{village.buyer_id}/prices")
    }
  }
}

fn saved_amounts(village: Village, place: Place) -> List<Int?> {
  if place != :price {
    return village.grower.send(Server.receipts.list()).map(it => it.paid.map(paid => Int(paid)))
  }

  current = village.grower.send(Server.buyers.one(village.buyer_id)).current
  [current?.prices.medium.map(rates => Int(rates.a))]
}

test "an amount is saved as it was typed, with dots, commas or neither" with test_tabs {
  set_time_limit(2m)
  play(() => {
    (typed, amount) = each(
      ("1.500.000", 1_500_000),
      ("1,500,000", 1_500_000),
      ("1500000", 1_500_000),
      ("290.000", 290_000),
      (" 4.500.000 ", 4_500_000),
    )
    expect enter(each(Place.all), typed) == :saved(amount)
  })
}

test "any other use of dots or commas is refused, with a right form" with test_tabs {
  set_time_limit(2m)
  play(() => {
    typed = each("1.5", "1.50.000", "1500.000", "1.500,000", "1.500.000,00", "1,50,000", "0.500")
    expect enter(each(Place.all), typed) == wrong_form
  })
}

test "an amount with dots has the same limits, and only a payment can be left out" with test_tabs {
  set_time_limit(2m)
  play(() => {
    bad_price = Ending.refused(["Enter a price from 50,000 to 500,000,000 rupiah."])
    bad_payment = Ending.refused(["Enter an amount in whole rupiah."])
    (place, typed, ending) = each(
      (Place.price, "49.999", bad_price),
      (Place.price, "50.000", Ending.saved(50_000)),
      (Place.price, "500.000.000", Ending.saved(500_000_000)),
      (Place.price, "500.000.001", bad_price),
      (Place.new_sale, "0", Ending.saved(0)),
      (Place.new_sale, "1.000.000.000.000", Ending.saved(1_000_000_000_000)),
      (Place.correction, "1.000.000.000.001", bad_payment),
      (Place.new_sale, "", Ending.saved(none)),
      (Place.correction, "", Ending.saved(none)),
      (Place.correction, " ", Ending.saved(none)),
    )
    expect enter(place, typed) == ending
  })
}

test "a half-entered amount is read in the same way after a reload" with test_tabs {
  set_time_limit(2m)
  play(() => {
    (typed, ending) = each(("1.500.000", Ending.saved(1_500_000)), ("1,50,000", wrong_form))
    expect enter(each(Place.all), typed, Interruption.reload) == ending
  })
}

table Mark | text: Str {
  dot      | "."
  comma    | ","
}

// A run of digits after a mark. Most are three long, so that many of the amounts are right.
type Group = three(Three) | other(u16) | empty
type Three = Int where 0 <= it <= 999
type Groups = List<(Mark, Group)> where it.size <= 3

test "whatever is typed is saved as that number, or is refused" (
  place: Place,
  first: u16,
  groups: Groups,
) with test_tabs {
  set_time_limit(2m)
  play(() => {
    var typed = "{first}", digits = "{first}", is_right = groups.is_empty() or 1 <= first <= 999
    for (mark, group) in groups {
      run = match group {
        :three(number) => number.zero_pad(3)
        :other(number) => "{number}"
        :empty => ""
      }

      typed.add("{mark.text}{run}")
      digits.add(run)
      is_right = is_right and run.size == 3 and mark == groups[0].0
    }

    ending = enter(place, typed)
    if not is_right {
      expect ending == wrong_form
    } else if digits.to_int() is some(amount)
        and (place != :price or 50_000 <= amount <= 500_000_000) {
      expect ending == :saved(amount)
    } else {
      expect ending == :refused(["Enter a price from 50,000 to 500,000,000 rupiah."])
    }
  })
}
