// For claims about what a step leaves alone, which the proofs of the saved data's rules need.
import server/backend { Tx }
import ./state { State }

pub spec fn has_same_airport(start: State, db: State) -> Bool {
  identical(db.names, start.names)
    and identical(db.agencies, start.agencies)
    and identical(db.agents, start.agents)
    and identical(db.stands, start.stands)
}

// It may have used up ids or queued mail, but the rules will see the same person, time and verdict.
pub spec fn has_same_caller(start: Tx, tx: Tx) -> Bool {
  tx.now == start.now
    and tx.user_id == start.user_id
    and tx.role == start.role
    and tx.skips_proof == start.skips_proof
    and identical(tx.broken_rule, start.broken_rule)
}

// Lines may have been added.
pub spec fn keeps_history(start: State, db: State) -> Bool {
  every key: (Text, Text) {
    start.history.row(key) is none or identical(db.history.row(key), start.history.row(key))
  }
}
