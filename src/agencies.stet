// Handling agencies, and who works for each. A booking belongs to an agency, so that whoever is on
// shift can look after it.
import calls
import unicode
import extra/text_order
import server/backend { Staff, Tx, User }
import ./access
import ./state { Agency, State }

pub type AgencyName = state.AgencyName

pub data ListedAgency { key id: Text, name: Text }

// Gives the agencies that the user can book for, which for an agent is just their own.
export query list(user: User, db: State) -> List<ListedAgency> {
  agencies = access.agencies(db, access.viewer(db, user))
  var listed = agencies.map(((id, agency)) => ListedAgency { id, name: agency.name })
  text_order.sort_by(edit listed, it => it.name)
  listed
}

export mutation add(_: Staff, edit db: State, edit tx: Tx, name: AgencyName) -> Text {
  if db.agencies.find(it => it.name, unicode.name_key(name)) is not none {
    fail calls.invalid("There's already an agency with that name.", field: "name")
  }

  id = tx.new_id()
  db.agencies.insert(id, Agency { name })
  id
}

// Someone with no agency can't see the book at all. Their bookings stay with the agency.
export mutation assign(_: Staff, edit db: State, person_id: Text, agency_id: Text?) {
  if not db.names.has(person_id) {
    fail calls.not_found("That person no longer has an account.")
  }

  some(id) = agency_id else return db.agents.remove(person_id)
  if not db.agencies.has(id) { fail calls.not_found("There's no such agency.") }

  db.agents.put(person_id, id)
}
