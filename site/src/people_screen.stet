// The manager's list of accounts. For anyone else the query is refused.
import avatar { Avatar }
import calls { Seen }
import icons { Icon }
import widgets/menus
import widgets/toasts
import ../../src/people { Person, Standing }
import ../../src/roles { Role }
import ./layout { Field, Shell }

const member_roles: [Role] = [:grower, :grader, :manager]

view PeopleScreen() at "/people" in Shell {
  live everyone = await Server.people.list()
  live waiting_first = @everyone.sorted_by(it => (not is_waiting(it), it.is_disabled, it.name[..]))

  <title>"People"</title>
  <header>
    <hgroup>
      <h1>"People"</h1>
      <p>"Anyone can create an account, so let in only those whom you know as members."</p>
    </hgroup>
  </header>
  <div class="columns">
    <section class="wide">
      <h2>"Accounts"</h2>
      <ul class="list">
        for person in @waiting_first { <PersonRow person={person}/> }
      </ul>
    </section>
    <section><h2>"Invite someone"</h2><InviteForm/></section>
  </div>
}

fn is_waiting(person: Person) -> Bool { person.role is :newcomer and not person.is_disabled }

view PersonRow(person: Person) {
  live decision = calls.deciding_on(Standing { id: person.id, role: person.role })

  <li tabindex="-1">
    <Avatar name={person.name}/>
    <div>{person.name}<small>{person.email}</small></div>
    if person.is_invited { <span class="badge warning">"invited"</span> }
    if person.is_disabled { <span class="badge danger">"disabled"</span> }
    if is_waiting(person) {
      <button
        aria-label="Let {person.email} in"
        on.click={await Server.people.set_role(@decision.seen, :grower)}
      >
        "Let in"
      </button>
    } else {
      <span class="badge">{person.role.name}</span>
    }
    if person.may_change { <PersonMenu person={person} seen={@decision.seen}/> }
  </li>
}

view PersonMenu(person: Person, seen: Seen<Standing>) {
  <menus.Menu class="ghost icon" aria-label="Change {person.email}">
    view label() { <Icon name={icons.ellipsis}/> }
    for role in member_roles.filter(it => it != person.role) key role {
      <menus.MenuItem on.click={Server.people.set_role(seen, role)}>
        "Make {role.name}"
      </menus.MenuItem>
    }
    <menus.MenuItem on.click={Server.people.set_disabled(person.id, not person.is_disabled)}>
      if person.is_disabled { "Enable" } else { "Disable" }
    </menus.MenuItem>
    if person.is_invited {
      <menus.MenuItem on.click={Server.people.withdraw(person.id)}>
        "Withdraw invitation"
      </menus.MenuItem>
    }
  </menus.Menu>
}

view InviteForm() {
  <form
    on.submit={
      await Server.people.invite(form)
      form.reset()
      toasts.show("The invitation is on its way.", kind: :success)
    }
  >
    <Field label="Their name" name="name" required autocomplete="off"/>
    <Field label="Their email" name="email" type="email" required autocomplete="off"/>
    <label>
      "Their role"
      <select name="role">
        for role in member_roles key role { <option value={role}>{role.name}</option> }
      </select>
    </label>
    <p class="muted">"A manager can demote or disable any other manager, including you."</p>
    <button class="primary">"Invite"</button>
  </form>
}
