// A cooperative that has been selling for a while, with enough on every screen for a screenshot.
import random
import ../../share/grades { Grade }
import ../../share/prices { PriceList, Rates }
import ../../share/timber { Measures }
import ../buyers { Details }
import ../logs
import ../selling { LogToSell }
import ./accounts { joined, member }
import ./village { Village, set_prices }

// `markup` is how their list compares with the usual one, and `harshness` is how often they
// downgrade. Both are percentages.
table Dealer | title: Str           | place: Str | markup: Int | harshness: Int | bought: Int {
  raja       | "UD Raja Kayu"       | "Jepara"   | 114         | 85             | 44
  mulya      | "CV Jati Mulya"      | "Klaten"   | 100         | 10             | 40
  lestari    | "Mebel Wana Lestari" | "Bantul"   | 104         | 35             | 24
  baru       | "Sumber Rejeki Baru" | "Wonosari" | 108         | 50             | 2
}

pub fn busy_village() -> Village {
  var village = Village { grower: member("Sriyati"), grader: member("Joko", :grader), buyer_id: "" }
  var rng = random.new(7)
  for dealer in Dealer.all.reversed() {
    details = Details { name: dealer.title, place: dealer.place, phone: "0812 5550 0142" }
    village.buyer_id = village.grader.send(Server.buyers.add(details))
    set_prices(village.grader, village.buyer_id, price_list(dealer.markup))
    sell_to(village, dealer, edit rng)
  }

  for grade in [Grade.a, :a, :b, :a, :b, :c, :b] {
    _ = village.graded_log(grade, any_measures(edit rng))
  }

  for grower in [village.grower, member("Bambang")] {
    for _ in 0..3 { _ = grower.send(Server.logs.add(any_measures(edit rng), 1)) }
  }

  _ = joined("Wagiman.Kartodikromo")
  village
}

fn sell_to(village: Village, dealer: Dealer, edit rng: random.Rng) {
  var to_sell = List<LogToSell>()
  for i in 0..dealer.bought {
    drop = if rng.below(100) < dealer.harshness { 1 + rng.below(3) / 2 } else { 0 }
    (ours, theirs) = (Grade.all[i % 4], Grade.all[min(i % 4 + drop, 3)])
    to_sell.push(village.log_to_sell(ours, theirs, any_measures(edit rng)))
  }

  _ = village.grower.send(Server.selling.record(to_sell, village.terms()))
}

fn any_measures(edit rng: random.Rng) -> Measures {
  Measures { diameter: 16 + rng.below(24), length: 200 + 10 * rng.below(6) }
}

fn price_list(markup: Int) -> PriceList {
  PriceList { small: rates(200 * markup), medium: rates(400 * markup), large: rates(700 * markup) }
}

fn rates(unit: Int) -> Rates {
  Rates { a: 100 * unit, b: 80 * unit, c: 60 * unit, d: 40 * unit }
}
