// What the server saves, and the rules that it follows. Rows are held in memory, and each change is
// synced to a log on disk before the reply is sent.
import unicode
import server/members
import server/saved_state
import server/store
import ./apron { Stand }
import ./roles { Role }

// A form shows the message that follows each `where`.
pub type UserName = Text
  where not it.is_blank() and it.char_count() <= 100, "Enter a name of up to 100 characters."

pub type AgencyName = Text
  where not it.is_blank() and it.char_count() <= 60, "Enter a name of up to 60 characters."

pub data Agency { name: AgencyName }

pub data AgencyIndexes { name: store.Index<Text> }

pub AgencyIndexes is store.Indexes<Text, Agency> {
  fn add_keys(edit self, _id: Text, agency: Agency) {
    @name.add_unique(unicode.name_key(agency.name))
  }
}

pub data StandIndexes { name: store.Index<Text> }

pub StandIndexes is store.Indexes<Text, Stand> {
  fn add_keys(edit self, _id: Text, stand: Stand) {
    @name.add_unique(unicode.name_key(stand.details.name))
  }
}

pub type State {
  // By user id. Show these to others, and not email addresses.
  pub names: store.Table<Text, UserName> = store.Table(),
  pub agencies: store.Table<Text, Agency, store.InMemory, AgencyIndexes> = store.Table(),  // by id
  pub agents: store.Table<Text, Text> = store.Table(),  // each agent's agency, by user id
  pub stands: store.Table<Text, Stand, store.InMemory, StandIndexes> = store.Table(),  // by id
}

pub State is store.Tables

pub const database = saved_state.Database<State>.new()

// Users sign in with an email address that they've shown is theirs. Their session is in a cookie.
pub const store_options: saved_state.Options = saved_state.Options {
  members: members.Options {
    token_transport: :cookie,
    names: :confirmed_emails,
    // So that an admin who leaves can be removed by another.
    top_role: Role.admin.rank(),
  },
}

pub State is saved_state.Stored {
  keeps_members = true
  keeps_jobs = true
  staff_role = Role.coordinator.rank()  // The lowest rank for an export that takes `Staff`.

  // This runs after every change, whichever mutation, job or sign-up made it. If a rule is broken,
  // nothing is saved.
  fn rules(before: State, after: State, edit tx: saved_state.Tx) {
    State { names, agencies, agents, stands } = after
    is_coordinator = tx.role >= Role.coordinator.rank()

    only_own_name = names.all_changes(before.names, (member_id, _, _) => member_id == tx.user_id)
    tx.guard_rule("only a coordinator can set someone else's name", only_own_name or is_coordinator)

    same_airport = stands.all_changes(before.stands, (_, _, _) => false)
      and agencies.all_changes(before.agencies, (_, _, _) => false)
      and agents.all_changes(before.agents, (_, _, _) => false)
    kept = tx.keeps_rule(
      "only a coordinator can change the stands, agencies and agents",
      same_airport or is_coordinator,
    )
    proved require kept
  }
}
