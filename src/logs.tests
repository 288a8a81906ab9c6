import test_tabs { css }
import server/scenarios { kill, start, wait }
import ./helpers/accounts { member }
import ./helpers/screens { table_rows }
import ./helpers/village { medium_log }
import ./main { play }

with scenarios

test "a grower enters logs, and sees their numbers and volumes" with test_tabs {
  play(() => {
    _ = member("budi").send(Server.logs.add(medium_log, 1))
    tab = member("sri").open_tab("/logs")
    expect tab.is_visible("You haven't entered any logs yet.")
    tab.type("Diameter (cm)", "30")
    tab.type("Length (cm)", "200")
    tab.type("How many", "2")
    tab.click("Add logs")
    expect tab.is_visible("Added logs 2 to 3. Write each number on a log's end.")
    expect table_rows(tab, "Logs") == [
      "Log 3 | Waiting for the grader | – | 30 × 200 cm | 0.141 m³",
      "Log 2 | Waiting for the grader | – | 30 × 200 cm | 0.141 m³",
    ]
  })
}

test "a length in meters is refused, and what was typed stays" with test_tabs {
  play(() => {
    tab = member("sri").open_tab("/logs")
    tab.type("Diameter (cm)", "30")
    tab.type("Length (cm)", "2")
    tab.click("Add logs")
    expect tab.is_visible("Enter a length from 40 to 2,000 cm.")
    expect tab.value("Diameter (cm)") == "30"
  })
}

test "a log is added once, whatever the network does" with test_tabs {
  play(() => {
    sri = member("sri")
    tab = sri.open_tab("/logs")
    tab.type("Diameter (cm)", "30")
    tab.type("Length (cm)", "200")
    tab.set_network(each(:lost_request(1), :lost_reply(1), :repeat(5s)))
    tab.click("Add logs")
    wait(45s)
    expect sri.send(Server.logs.mine()).size == 1
  })
}

test "a restart loses no log, and doesn't give a number out twice" {
  play(() => {
    sri = member("sri")
    expect sri.send(Server.logs.add(medium_log, 2)) == [1, 2]
    kill()
    start([])
    expect sri.send(Server.logs.add(medium_log, 1)) == [3]
    expect sri.send(Server.logs.mine()).size == 3
  })
}

test "a grower remeasures a log that hasn't been graded, and then removes it" with test_tabs {
  play(() => {
    sri = member("sri")
    _ = sri.send(Server.logs.add(medium_log, 1))
    tab = sri.open_tab("/logs")
    tab.click("Log 1")
    tab.click("Remeasure")
    tab.type("Diameter (cm)", "50")
    tab.click("Save")
    expect tab.texts(css(".stats dd")) == ["Not yet", "50 × 204 cm", "0.401 m³"]
    tab.click("Remove")
    tab.click("Remove it")
    expect tab.address() == "/logs" and tab.is_visible("You haven't entered any logs yet.")
  })
}

test "up to 100 logs are entered at a time" {
  expect [0, 1, 100, 101].filter(count => BatchSize.of(count) is not none) == [1, 100]
}

test "a screen that's behind can't remove or overwrite a log that has since been remeasured" {
  play(() => {
    sri = member("sri")
    _ = sri.send(Server.logs.add(medium_log, 1))
    removing = Server.logs.remove(Seen.of(sri.send(Server.logs.one(1)).log.facts))
    longer = Measures { ..medium_log, length: 300 }
    _ = sri.send(Server.logs.remeasure(1, Edit.of(medium_log, longer)))

    expect sri.send(removing) fails e and e.code == "changed_elsewhere"
    widening = Edit.of(medium_log, Measures { ..medium_log, diameter: 40 })
    expect sri.send(Server.logs.remeasure(1, widening)) fails e and e.code == "changed_elsewhere"
    expect sri.send(Server.logs.one(1)).log.facts.measures == longer
  })
}

test "a removed log's number isn't given out again" {
  play(() => {
    sri = member("sri")
    _ = sri.send(Server.logs.add(medium_log, 1))
    sri.send(Server.logs.remove(Seen.of(sri.send(Server.logs.one(1)).log.facts)))
    expect sri.send(Server.logs.add(medium_log, 1)) == [2]
  })
}
