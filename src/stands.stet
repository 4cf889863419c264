// The airport's stands, which a coordinator lists.
import calls
import unicode
import server/backend { Staff, Tx, User }
import ../share/stand { StandDetails }
import ./access
import ./apron { Stand }
import ./state { State }

pub data ListedStand { key id: Text, details: StandDetails }

export query list(user: User, db: State) -> List<ListedStand> {
  stands = access.stands(db, access.viewer(db, user))
  stands.map(((id, stand)) => ListedStand { id, details: stand.details })
}

export mutation add(_: Staff, edit db: State, edit tx: Tx, details: StandDetails) -> Text {
  if db.stands.find(it => it.name, unicode.name_key(details.name)) is not none {
    fail calls.invalid("There's already a stand with that name.", field: "name")
  }

  id = tx.new_id()
  db.stands.insert(id, Stand { details })
  id
}
