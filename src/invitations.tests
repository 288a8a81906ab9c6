// What becomes of a manager's invitations when they stop being one.
import tasks
import test_tabs
import server/scenarios { TestClient, anonymous, checkpoint, kill, start, wait }
import ./account
import ./helpers/accounts { id_of, invite, invited, is_accepted, mailed_code, seen_as, signed_in }
import ./main { play }
import ./people
import ./reset
import ./roles { Role }

with scenarios

// Whether "Forgot your password?" mails them a link. It never does just after another.
fn can_reset(name: Str) -> Bool {
  wait(11m)
  since = checkpoint()
  anonymous().send(Server.reset.send_link("{name}@example.com"))
  wait(1m)
  not since.outgoing_calls("MAIL {name}@example.com").is_empty()
}

fn listed(manager: TestClient) -> List<Text> {
  manager.send(Server.people.list()).map(it => copy it.name).sorted()
}

// Gives a manager this role, or disables them if it's none.
fn dismiss(manager: TestClient, id: Str, role: Role?) {
  match role {
    some(lower) => manager.send(Server.people.set_role(seen_as(id, :manager), lower))
    none => manager.send(Server.people.set_disabled(id, true))
  }
}

fn reinstate(manager: TestClient, id: Str, role: Role?) {
  match role {
    some(lower) => manager.send(Server.people.set_role(seen_as(id, lower), :manager))
    none => manager.send(Server.people.set_disabled(id, false))
  }
}

test "disabling or demoting a manager withdraws their unaccepted invitations for good" {
  play(() => {
    (admin, (dewi, dewi_id)) = (signed_in("admin"), invited("dewi", :manager))
    (ekos, anis) = (invite(dewi, "eko", :manager), invite(dewi, "ani"))
    expect is_accepted(invite(dewi, "bima"))
    citras = invite(admin, "citra")
    kill()
    start([])

    role = each(none, some(Role.grower), some(Role.grader))
    dismiss(admin, dewi_id, role)
    for is_back in [false, true] {
      if is_back { reinstate(admin, dewi_id, role) }
      expect listed(admin) == ["Manager", "bima", "citra", "dewi"]
      expect not is_accepted(ekos) and not is_accepted(anis)
      expect not can_reset("eko") and not can_reset("ani")
    }

    expect signed_in("bima").send(Server.account.me()).rights == [:take_part]
    expect can_reset("bima") and is_accepted(citras)
    expect is_accepted(invite(admin, "eko"))
  })
}

test "an invitation is withdrawn from the page, and one that's accepted by a reset link stays"
    with test_tabs {
  play(() => {
    (admin, (dewi, dewi_id)) = (signed_in("admin"), invited("dewi", :manager))
    (_, anis) = (invite(dewi, "eko"), invite(dewi, "ani"))
    office = admin.open_tab("/people")
    office.click("Change ani@example.com")
    office.click("Withdraw invitation")
    expect not office.is_visible("ani@example.com") and office.is_visible("eko@example.com")
    expect not is_accepted(anis)

    wait(11m)
    (tab, since) = (test_tabs.open_tab("/", browser: "eko's phone"), checkpoint())
    tab.click("Forgot your password?")
    tab.type("Email", "eko@example.com")
    tab.click("Send a link")
    tab.visit("/reset#{mailed_code("eko", since)}")
    tab.type("Password", "a-password")
    tab.click("Set password")

    dismiss(admin, dewi_id, none)
    expect listed(admin) == ["Manager", "dewi", "eko"]
    expect signed_in("eko").send(Server.account.me()).rights == [:take_part]
  })
}

test "an invitation belongs to whoever sent it last" {
  play(() => {
    (admin, (dewi, dewi_id)) = (signed_in("admin"), invited("dewi", :manager))
    (is_dewi_first, role) = (each(true, false), each(Role.grower, :manager))
    older = invite(if is_dewi_first { dewi } else { admin }, "eko", role)
    wait(1h)
    newer = invite(if is_dewi_first { admin } else { dewi }, "eko", role)
    dismiss(admin, dewi_id, none)
    expect not is_accepted(older) and is_accepted(newer) == is_dewi_first
  })
}

test "an invitation that races its sender's dismissal is refused or withdrawn" {
  play(() => {
    (admin, (dewi, dewi_id)) = (signed_in("admin"), invited("dewi", :manager))
    racers = [
      dewi.new_call(Server.people.invite("eko", "eko@example.com", :manager)),
      if each(true, false) {
        admin.new_call(Server.people.set_disabled(dewi_id, true))
      } else {
        admin.new_call(Server.people.set_role(seen_as(dewi_id, :manager), :grower))
      },
    ]
    replies = simulate(only: [], () => tasks.map_index(racers.size, i => racers[i].send()))
    expect replies[0].status() < 500 and replies[1].status() == 200
    expect listed(admin) == ["Manager", "dewi"]
  })
}

test "a link that's used as its sender is disabled is either accepted first or refused" {
  play(() => {
    (admin, (dewi, dewi_id)) = (signed_in("admin"), invited("dewi", :manager))
    racers = [
      anonymous().new_call(Server.reset.set_password(invite(dewi, "eko"), "a-password")),
      admin.new_call(Server.people.set_disabled(dewi_id, true)),
    ]
    replies = simulate(only: [], () => tasks.map_index(racers.size, i => racers[i].send()))
    expect replies[0].status() < 500 and replies[1].status() == 200
    expect listed(admin).has("eko") == (replies[0].status() == 200)
  })
}

type Sender = dewi | tari
type Guest = ani | bima | eko

// A dismissal is undone straight away, so that the sender can go on.
type Step =
  | invite(Sender, Guest, Role)
  | accept(Guest)
  | withdraw(Sender, Guest)
  | give_role(Sender, Guest, Role)
  | dismiss(Sender, Role?)
  | restart

data Link { sender: Sender, code: Text }

test "whatever managers do, a link works just until its last sender stops being one" (
  steps: [Step; 16],
) {
  set_time_limit(5m)
  play(() => {
    admin = signed_in("admin")
    var senders = Sender.all.map(it => invited(it.name, :manager).0)
    var open = Map<Guest, Link>(), members = Set<Guest>(), ended = List<Text>()
    for step in steps {
      match step {
        :invite(sender, guest, role) => if not members.has(guest) {
          if open.get(guest) is some(older) { ended.push(older.code) }
          open[guest] = Link { sender, code: invite(senders[Int(sender)], guest.name, role) }
        }
        :accept(guest) => if open.swap_remove(guest) is some(link) {
          expect is_accepted(link.code)
          _ = members.add(guest)
        }
        :withdraw(sender, guest) => if open.swap_remove(guest) is some(link) {
          senders[Int(sender)].send(Server.people.withdraw(id_of(admin, guest.name)))
          ended.push(link.code)
        }
        :give_role(sender, guest, role) => {
          everyone = admin.send(Server.people.list())
          person = everyone.first_where(it => it.name == guest.name) else continue
          senders[Int(sender)].send(Server.people.set_role(seen_as(person.id, person.role), role))
        }
        :dismiss(sender, role) => {
          id = id_of(admin, sender.name)
          dismiss(admin, id, role)
          reinstate(admin, id, role)
          if role == Role.manager { continue }
          senders[Int(sender)] = signed_in(sender.name)
          for _, link in open {
            if link.sender == sender { ended.push(link.code) }
          }

          open.retain((_, link) => link.sender != sender)
        }
        :restart => {
          kill()
          start([])
        }
      }

      for guest in Guest.all {
        expect listed(admin).has(guest.name) == (open.has(guest) or members.has(guest))
      }
    }

    for code in ended { expect not is_accepted(code) }
    for _, link in open { expect is_accepted(link.code) }
  })
}
