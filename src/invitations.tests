// What becomes of a manager's invitations when they stop being one.
import server/scenarios { TestClient, anonymous, checkpoint, kill, start, wait }
import ./account { mailed_code, signed_in }
import ./main { play }
import ./people { id_of, invited, seen_as }
import ./reset
import ./roles { Role }

with scenarios

// Returns the code in their link.
fn invite(manager: TestClient, name: Str, role: Role = :grower) -> Text {
  since = checkpoint()
  manager.send(Server.people.invite(name, "{name}@example.com", role))
  mailed_code(name, since)
}

fn is_accepted(code: Str) -> Bool {
  anonymous().post_call(Server.reset.set_password(code, "a-password")).status() == 200
}

// Whether "Forgot your password?" mails them a link. It never does just after another.
fn can_reset(name: Str) -> Bool {
  wait(11m)
  since = checkpoint()
  anonymous().send(Server.reset.send_link("{name}@example.com"))
  wait(1m)
  not since.outgoing_calls("MAIL {name}@example.com").is_empty()
}

fn listed(manager: TestClient) -> List<Text> {
  manager.send(Server.people.list()).map(it => copy it.name).sorted()
}

// Gives a manager this role, or disables them if it's none.
fn dismiss(manager: TestClient, id: Str, role: Role?) {
  match role {
    some(lower) => manager.send(Server.people.set_role(seen_as(id, :manager), lower))
    none => manager.send(Server.people.set_disabled(id, true))
  }
}

fn reinstate(manager: TestClient, id: Str, role: Role?) {
  match role {
    some(lower) => manager.send(Server.people.set_role(seen_as(id, lower), :manager))
    none => manager.send(Server.people.set_disabled(id, false))
  }
}

test "disabling or demoting a manager withdraws their unaccepted invitations for good" {
  play(() => {
    (admin, (dewi, dewi_id)) = (signed_in("admin"), invited("dewi", :manager))
    (ekos, anis) = (invite(dewi, "eko", :manager), invite(dewi, "ani"))
    expect is_accepted(invite(dewi, "bima"))
    citras = invite(admin, "citra")
    kill()
    start([])

    role = each(none, some(Role.grower), some(Role.grader))
    dismiss(admin, dewi_id, role)
    for is_back in [false, true] {
      if is_back { reinstate(admin, dewi_id, role) }
      expect listed(admin) == ["Manager", "bima", "citra", "dewi"]
      expect not is_accepted(ekos) and not is_accepted(anis)
      expect not can_reset("eko") and not can_reset("ani")
    }

    expect signed_in("bima").send(Server.account.me()).rights == [:take_part]
    expect can_reset("bima") and is_accepted(citras)
    expect is_accepted(invite(admin, "eko"))
  })
}

test "an invitation belongs to whoever sent it last" {
  play(() => {
    (admin, (dewi, dewi_id)) = (signed_in("admin"), invited("dewi", :manager))
    (is_dewi_first, role) = (each(true, false), each(Role.grower, :manager))
    older = invite(if is_dewi_first { dewi } else { admin }, "eko", role)
    wait(1h)
    newer = invite(if is_dewi_first { admin } else { dewi }, "eko", role)
    dismiss(admin, dewi_id, none)
    expect not is_accepted(older) and is_accepted(newer) == is_dewi_first
  })
}
