import test_tabs
import server/scenarios { anonymous, becomes_true, checkpoint }
import ./account
import ./helpers/accounts { id_of, invited, joined, mailed_code, member, seen_as, signed_in }
import ./logs
import ./main { play }
import ./people
import ./reset
import ./roles { Role }

test "a newcomer sees nothing until the manager lets them in" with scenarios, test_tabs {
  play(() => {
    ann = joined("ann")
    tab = ann.open_tab("/logs")
    expect tab.is_visible("Welcome, ann") and not tab.is_visible("My logs")
    expect ann.send(Server.logs.mine()) fails e and e.message.contains("hasn't let you in yet")
    signed_in("admin").open_tab("/people").click("Let ann@example.com in")
    expect becomes_true(1m, () => tab.is_visible("Add logs"))
  })
}

test "the manager invites another, demotes them, and disables them" with scenarios, test_tabs {
  play(() => {
    (office, since) = (signed_in("admin").open_tab("/"), checkpoint())
    office.click("People")
    office.type("Their name", "ann")
    office.type("Their email", "ann@example.com")
    office.type("Their role", "manager")
    office.click("Invite")
    anonymous().send(Server.reset.set_password(mailed_code("ann", since), "a-password"))

    ann = signed_in("ann")
    expect ann.send(Server.people.list()).size == 2
    office.click("Change ann@example.com")
    office.click("Make grower")
    expect ann.send(Server.people.list()) fails e and e.kind is :forbidden
    office.click("Change ann@example.com")
    office.click("Disable")
    expect ann.send(Server.people.list()) fails e and e.kind is :signed_out
  })
}

test "nobody but a manager can invite, give a role or disable" with scenarios {
  play(() => {
    role = each(Role.newcomer, :grower, :grader)
    (ann, ann_id) = invited("ann", role)
    (_, bo_id) = invited("bo", :newcomer)
    inviting = Server.people.invite("cy", "cy@example.com", :grower)
    expect ann.send(inviting) fails e and e.kind is :forbidden
    promoting = Server.people.set_role(seen_as(ann_id, role), :grader)
    expect ann.send(promoting) fails e and e.kind is :forbidden
    expect ann.send(Server.people.set_disabled(bo_id, true)) fails e and e.kind is :forbidden
  })
}

test "a manager can disable another, even the first, but not themselves" with scenarios {
  play(() => {
    ((ann, ann_id), first) = (invited("ann", :manager), signed_in("admin"))
    ann.send(Server.people.set_disabled(id_of(ann, "admin"), true))
    expect first.send(Server.people.list()) fails e and e.kind is :signed_out
    expect ann.send(Server.people.set_disabled(ann_id, true)) fails e and e.kind is :forbidden
  })
}

test "letting someone in from a screen that's behind doesn't demote them"
    with scenarios, test_tabs {
  play(() => {
    (ann, dewi) = (member("ann", :newcomer), member("dewi", :manager))
    (office, other_office) = (signed_in("admin").open_tab("/people"), dewi.open_tab("/people"))
    office.set_network(:late_request(2s))
    office.click("Let ann@example.com in")
    other_office.click("Change ann@example.com")
    other_office.click("Make grader")
    scenarios.wait(10s)
    expect ann.send(Server.account.me()).rights.has(:grade)
  })
}

test "a role is given only in place of the one that the manager saw" with scenarios, test_tabs {
  play(() => {
    shown = each(Role.all)
    (_, dewi) = (member("ann", shown), member("dewi", :manager))
    (office, other_office) = (signed_in("admin").open_tab("/people"), dewi.open_tab("/people"))
    offered = [Role.grower, :grader, :manager].filter(role => role != shown)
    late = each(offered)
    prompt = each(offered.filter(role => role != late))
    office.set_network(:late_request(2s))
    for (tab, role) in [(office, late), (other_office, prompt)] {
      tab.click("Change ann@example.com")
      tab.click("Make {role.name}")
    }

    scenarios.wait(10s)
    expect dewi.send(Server.people.list()).first_where(it => it.name == "ann")?.role == prompt
  })
}
