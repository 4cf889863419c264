// Who may see and do what. Queries and mutations get their rows from these functions, and don't
// test the user themselves.
import server/backend { User }
import ./state { Stand, State }

// Every stand, with its id.
pub fn stands(db: State, _user: User) -> List<(Text, Stand)> { db.stands.all().to_list() }
