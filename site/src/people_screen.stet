// A coordinator's list of accounts and agencies. Anyone else is refused, and gets the error page.
import avatar { Avatar }
import icons { Icon }
import widgets/menus { Menu, MenuItem }
import ../../src/account
import ../../src/agencies { ListedAgency }
import ../../src/people { Person }
import ../../src/roles { Role }
import ./layout { Field, Shell }

view PeopleScreen() at "/people" in Shell {
  live everyone = await Server.people.list()
  live all_agencies = await Server.agencies.list()
  live is_admin = await Server.account.is_admin()

  <title>"People"</title>
  <hgroup>
    <h1>"People"</h1>
    <p>"An agent can use the book once they're in an agency, and then shares its bookings."</p>
  </hgroup>
  <div class="with-sidebar">
    <ul class="list people">
      for person in @everyone {
        <PersonRow person={person} all_agencies={@all_agencies} is_admin={@is_admin}/>
      }
    </ul>
    <div class="stack">
      <Agencies all_agencies={@all_agencies} everyone={@everyone}/>
      <InviteForm is_admin={@is_admin}/>
    </div>
  </div>
}

view Agencies(all_agencies: List<ListedAgency>, everyone: List<Person>) {
  <div class="card stack">
    <h2>"Handling agencies"</h2>
    if all_agencies.is_empty() { <p class="muted">"There are none yet."</p> }
    <ul class="list">
      for agency in all_agencies {
        size = everyone.count(person => person.role is :agent and person.agency_id == agency.id)
        <li>
          <div>{agency.name}</div><span class="muted">{size.with_noun("agent", "agents")}</span>
        </li>
      }
    </ul>
    <form
      on.submit={
        _ = await Server.agencies.add(form)
        form.reset()
      }
    >
      <Field label="New agency" name="name" required autocomplete="off"/>
      <button>"Add agency"</button>
    </form>
  </div>
}

view InviteForm(is_admin: Bool) {
  <form
    class="card"
    on.submit={
      await Server.people.invite(form)
      form.reset()
    }
  >
    <h2>"Invite someone"</h2>
    <Field label="Their name" name="name" required autocomplete="off"/>
    <Field label="Their email" name="email" type="email" required autocomplete="off"/>
    <label>
      "Their role"
      <select name="role">
        for role in Role.all.filter(it => is_admin or it is :agent) key role {
          <option value={role}>{role.name}</option>
        }
      </select>
    </label>
    if is_admin {
      <p class="muted">"An admin can demote or disable any other admin, including you."</p>
    }
    <button class="primary">"Invite"</button>
  </form>
}

view PersonRow(person: Person, all_agencies: List<ListedAgency>, is_admin: Bool) {
  <li tabindex="-1">
    <Avatar name={person.name}/>
    <div>
      {person.name}
      <small>
        "{person.email} · {person.role.name}"
        if person.is_invited { ", invited" }
        if person.is_disabled { ", disabled" }
      </small>
      if person.role is :agent and person.agency_id is none and not person.is_disabled {
        <span class="badge warning">"Waiting for an agency"</span>
      }
    </div>
    if person.role is :agent {
      <AgencyPicker person={person} all_agencies={all_agencies} key={person.agency_id}/>
    }
    if person.may_change { <AccountMenu person={person} is_admin={is_admin}/> }
  </li>
}

view AgencyPicker(person: Person, all_agencies: List<ListedAgency>) {
  live saved = person.agency_id else ""
  var chosen: Text = @saved

  <form
    class="row"
    on.submit={
      await Server.agencies.assign(person.id, if @chosen.is_empty() { none } else { @chosen })
    }
  >
    <select aria-label="Agency of {person.email}" value={edit @chosen}>
      <option value="">"No agency"</option>
      for agency in all_agencies { <option value={agency.id}>{agency.name}</option> }
    </select>
    <button aria-label="Save the agency of {person.email}" disabled={@chosen == @saved}>
      "Save"
    </button>
  </form>
}

view AccountMenu(person: Person, is_admin: Bool) {
  <Menu aria-label="Manage {person.email}" class="ghost icon">
    view label() { <Icon name={icons.ellipsis}/> }
    for role in Role.all.filter(it => is_admin and it != person.role) key role {
      <MenuItem on.click={await Server.people.set_role(person.id, role)}>
        "Make {role.name}"
      </MenuItem>
    }
    <MenuItem on.click={await Server.people.set_disabled(person.id, not person.is_disabled)}>
      if person.is_disabled { "Enable" } else { "Disable" }
    </MenuItem>
    if person.is_invited {
      <MenuItem on.click={await Server.people.withdraw(person.id)}>
        "Withdraw the invitation"
      </MenuItem>
    }
  </Menu>
}
