import server/scenarios { TestClient }
import ../share/prices { Rates }
import ./main { play }
import ./people { member }

with scenarios

// A list for medium logs only, in thousands of rupiah.
pub fn medium_prices(a: Int, b: Int, c: Int, d: Int) -> PriceList {
  medium = Rates { a: a * 1_000, b: b * 1_000, c: c * 1_000, d: d * 1_000 }
  PriceList { small: none, medium, large: none }
}

pub fn named(name: Str) -> Details { Details { name, place: "", phone: "" } }

pub fn set_prices(office: TestClient, id: Str, prices: PriceList) {
  current = office.send(Server.buyers.one(id)).current?.prices
  office.send(Server.buyers.post_prices(id, Seen.of(current), prices))
}

pub fn add_buyer(office: TestClient, name: Str, prices: PriceList) -> Text {
  id = office.send(Server.buyers.add(named(name)))
  set_prices(office, id, prices)
  id
}

pub const usual_prices = medium_prices(4_000, 3_000, 2_000, 1_000)

test "a grower sees the buyers, but can't change them or their prices" {
  play(() => {
    sri = member("sri")
    id = add_buyer(member("joko", each(:grader, :manager)), "Jati Mulya", usual_prices)
    expect sri.send(Server.buyers.list())[0].current?.prices == usual_prices
    expect sri.send(Server.buyers.add(named("Mine"))) fails e and e.kind is :forbidden
    renaming = Server.buyers.update(id, Edit.of(named("Jati Mulya"), named("Mine")))
    expect sri.send(renaming) fails e and e.kind is :forbidden
    expect set_prices(sri, id, usual_prices) fails e and e.kind is :forbidden
  })
}

test "a buyer isn't listed twice, however their name is typed" {
  play(() => {
    joko = member("joko", :grader)
    _ = joko.send(Server.buyers.add(named("Jati Mulya")))
    expect joko.send(Server.buyers.add(named(" jati  MULYA "))) fails e
      and e.message == "There's already a buyer with that name."
  })
}

test "the latest price list stands, and one from a screen that's behind is refused" {
  play(() => {
    joko = member("joko", :grader)
    id = add_buyer(joko, "Jati Mulya", usual_prices)
    raised = medium_prices(5_000, 3_000, 2_000, 1_000)
    set_prices(joko, id, raised)
    late = Server.buyers.post_prices(id, Seen.of(some(usual_prices)), usual_prices)
    expect joko.send(late) fails e and e.code == "changed_elsewhere"
    expect joko.send(Server.buyers.one(id)).current?.prices == raised
  })
}
