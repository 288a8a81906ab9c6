import tasks
import test_tabs { css }
import server/scenarios
import ./helpers/accounts { member, signed_in }
import ./helpers/screens { Interruption, interrupt, table_rows }
import ./helpers/village {
  add_buyer, enter_haulage, medium_prices, named, set_prices, usual_prices,
}
import ./main { play }

with scenarios

test "a grower sees the buyers, but can't change them or their prices" {
  play(() => {
    sri = member("sri")
    id = add_buyer(member("joko", each(:grader, :manager)), "Jati Mulya", usual_prices)
    expect sri.send(Server.buyers.list())[0].current?.prices == usual_prices
    expect sri.send(Server.buyers.add(named("Mine"))) fails e and e.kind is :forbidden
    renaming = Server.buyers.update(id, Edit.of(named("Jati Mulya"), named("Mine")))
    expect sri.send(renaming) fails e and e.kind is :forbidden
    expect set_prices(sri, id, usual_prices) fails e and e.kind is :forbidden
  })
}

test "a buyer isn't listed twice, however their name is typed" {
  play(() => {
    joko = member("joko", :grader)
    _ = joko.send(Server.buyers.add(named("Jati Mulya")))
    expect joko.send(Server.buyers.add(named(" jati  MULYA "))) fails e
      and e.message == "There's already a buyer with that name."
    id = joko.send(Server.buyers.add(named("Raja Kayu")))
    renaming = Server.buyers.update(id, Edit.of(named("Raja Kayu"), named("jati mulya")))
    expect joko.send(renaming) fails e and e.message == "There's already a buyer with that name."
  })
}

test "Jatimulya isn't listed beside Jati Mulya" {
  play(() => {
    joko = member("joko", :grader)
    _ = joko.send(Server.buyers.add(named("Jati Mulya")))
    twin = each("Jatimulya", "Jati\u{a0}Mulya")  // The second is as it's pasted from a message.
    expect joko.send(Server.buyers.add(named(twin))) fails e
      and e.message == "There's already a buyer with that name."
  })
}

test "the latest price list stands, and one from a screen that's behind is refused" {
  play(() => {
    joko = member("joko", :grader)
    id = add_buyer(joko, "Jati Mulya", usual_prices)
    raised = medium_prices(5_000, 3_000, 2_000, 1_000)
    set_prices(joko, id, raised)
    late = Server.buyers.post_prices(
      id,
      Edit.of(some(usual_prices), some(medium_prices(900, 800, 700, 600))),
    )
    expect joko.send(late) fails e and e.code == "changed_elsewhere"
    expect joko.send(Server.buyers.one(id)).current?.prices == raised
  })
}

test "a new price list stands even if the server's clock has been set back" {
  play(() => {
    id = add_buyer(member("joko", :grader), "Jati Mulya", usual_prices)
    scenarios.kill()
    scenarios.move_clock(-48h)
    scenarios.start([])
    (joko, lowered) = (signed_in("joko"), medium_prices(900, 800, 700, 600))
    set_prices(joko, id, lowered)
    expect joko.send(Server.buyers.one(id)).current?.prices == lowered
  })
}

test "only the office changes haulage, which outlasts a change of details and a restart" {
  play(() => {
    (sri, joko) = (member("sri"), member("joko", each(:grader, :manager)))
    id = add_buyer(joko, "Jati Mulya", usual_prices)
    expect sri.send(Server.buyers.one(id)).haulage is none
    enter_haulage(joko, id, 50_000, 0)
    expect enter_haulage(sri, id, 0, 0) fails e and e.kind is :forbidden
    _ = joko.send(Server.buyers.update(id, Edit.of(named("Jati Mulya"), named("Jati Baru"))))
    scenarios.kill()
    scenarios.start([])
    expect sri.send(Server.buyers.one(id)).haulage
      == Haulage { per_delivery: 50_000, per_cubic_meter: 0 }
  })
}

test "of two people who enter haulage at once, one is refused, and a renaming undoes neither" {
  play(() => {
    (joko, dewi) = (member("joko", :grader), member("dewi", :manager))
    id = add_buyer(joko, "Jati Mulya", usual_prices)
    near = Haulage { per_delivery: 1, per_cubic_meter: 2 }
    far = Haulage { per_delivery: 3, per_cubic_meter: 4 }
    racers = [
      joko.new_call(Server.buyers.set_haulage(id, Edit.of(none, some(near)))),
      dewi.new_call(Server.buyers.set_haulage(id, Edit.of(none, some(far)))),
      dewi.new_call(Server.buyers.update(id, Edit.of(named("Jati Mulya"), named("Jati Baru")))),
    ]
    saved = simulate(only: [], () => tasks.map_index(3, i => racers[i].send().status() == 200))
    report = joko.send(Server.buyers.one(id))
    expect saved[0] != saved[1] and report.haulage == (if saved[0] { near } else { far })
    expect report.details.name == "Jati Baru"
  })
}

// ## Through the page

test "a grader enters both amounts of haulage, which a grower then reads" with test_tabs {
  play(() => {
    joko = member("joko", :grader)
    id = add_buyer(joko, "Jati Mulya", usual_prices)
    growers_tab = member("sri").open_tab("/buyers/{id}")
    expect growers_tab.is_visible("Haulage hasn't been entered, so it counts as nothing.")
    expect not growers_tab.is_visible("Update haulage")

    tab = joko.open_tab("/buyers/{id}")
    tab.click("Update haulage")
    tab.click("Save")
    tab.type("Rupiah for each delivery", "50.000")
    tab.click("Save")
    expect tab.count(css(".field-error")) == 1 and joko.send(Server.buyers.one(id)).haulage is none
    tab.type("Rupiah for each cubic meter", "0")
    tab.click("Save")
    scenarios.wait(15s)
    expect growers_tab.texts(css(".haulage > li > *"))
      == ["Each delivery", "Rp 50,000", "Each cubic meter", "Rp 0"]
  })
}

test "half-entered haulage outlasts a reload, but not Cancel" with test_tabs {
  play(() => {
    joko = member("joko", :grader)
    id = add_buyer(joko, "Jati Mulya", usual_prices)
    enter_haulage(joko, id, 50_000, 200_000)
    tab = joko.open_tab("/buyers/{id}/haulage")
    tab.type("Rupiah for each delivery", "75.000")
    tab.reload()
    expect tab.value("Rupiah for each delivery") == "75.000"
    tab.click("Cancel")
    expect tab.texts(css(".haulage strong")) == ["Rp 50,000", "Rp 200,000"]
    tab.click("Update haulage")
    expect tab.value("Rupiah for each delivery") == "50000" and not tab.is_visible("Discard")
  })
}

test "a grader adds a buyer and their prices, which a grower then reads" with test_tabs {
  play(() => {
    tab = member("joko", :grader).open_tab("/buyers")
    tab.click("Add a buyer")
    tab.type("Name", "Jati Mulya")
    tab.type("Town or village", "Jepara")
    tab.click("Save")
    tab.click("Save")
    expect tab.is_visible("Give prices for at least one size.")

    tab.click("Buys large logs, 30 cm and up")
    tab.type("Large A", "6,000,000")
    tab.type("Large B", "50000000")
    tab.type("Large C", "4000000")
    tab.type("Large D", "3000000")
    tab.click("Save")
    expect tab.has_text(css("form"), "A lower grade can't have a higher price.")
    tab.type("Large B", "5000000")
    tab.click("Save")

    growers_tab = member("sri").open_tab("/buyers")
    expect not growers_tab.is_visible("Add a buyer")
    growers_tab.click("Jati Mulya")
    expect growers_tab.is_visible("Jepara") and not growers_tab.is_visible("Update prices")
    expect table_rows(growers_tab, "Prices")
      == ["Large, 30 cm and up | Rp 6,000,000 | Rp 5,000,000 | Rp 4,000,000 | Rp 3,000,000"]
  })
}

test "a half-entered price list is kept until it's saved or canceled" with test_tabs {
  play(() => {
    joko = member("joko", :grader)
    id = add_buyer(joko, "Jati Mulya", usual_prices)
    tab = joko.open_tab("/buyers/{id}/prices")
    tab.type("Medium A", "4.500.000")
    interrupt(tab, each(Interruption.all))
    expect tab.value("Medium A") == "4.500.000" and tab.is_visible("Rp 4,500,000")
    (button, shown) = each(("Save", "4500000"), ("Cancel", "4000000"))
    tab.click(button)
    tab.click("Update prices")
    expect tab.value("Medium A") == shown and not tab.is_visible("Discard")
  })
}

test "a price that's blank or wrongly written is refused until it's put right" with test_tabs {
  play(() => {
    joko = member("joko", :grader)
    id = add_buyer(joko, "Jati Mulya", usual_prices)
    tab = joko.open_tab("/buyers/{id}/prices")
    tab.type("Medium A", each("", "4.5"))
    tab.click("Save")
    expect tab.count(css(".field-error")) == 1
    expect joko.send(Server.buyers.one(id)).current?.prices == usual_prices
    tab.type("Medium A", "4.500.000")
    tab.click("Save")
    expect joko.send(Server.buyers.one(id)).current?.prices
      == medium_prices(4_500, 3_000, 2_000, 1_000)
  })
}

test "the office confirms prices that haven't changed, and marks a buyer who has stopped"
    with test_tabs {
  play(() => {
    joko = member("joko", :grader)
    id = add_buyer(joko, "Jati Mulya", usual_prices)
    scenarios.wait(48h)
    tab = joko.open_tab("/buyers/{id}")
    tab.click("Update prices")
    expect tab.value("Medium B") == "3000000"
    tab.click("Save")
    expect tab.has_text(css("main"), "as of Mar 3, 2027")

    tab.click("Edit details")
    tab.click("Still buying from us")
    tab.click("Save")
    expect tab.has_text(css(".alert"), "no longer buys from us")
  })
}
