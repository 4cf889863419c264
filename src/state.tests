// These tests break each rule on purpose. The mutations never do, so nothing else would notice if a
// rule were weakened or removed.
import ../share/sizes { Dimensions }
import ../share/stand { StandDetails }

const small = Dimensions { wingspan: 16.0, length: 16.0 }

fn stand(name: Str) -> Stand {
  Stand { details: StandDetails { name, largest: small, shortest_stop: 40 } }
}

// Returns the name of the rule that stops this person from making this edit. "kostas" is a
// coordinator.
fn broken_rule(user_id: Str, make_edit: fn(edit State)) -> Text? {
  var before = State {}
  before.stands.insert("1", stand("1"))
  role: Role = if user_id == "kostas" { :coordinator } else { :agent }
  var after = copy before, tx = saved_state.fake_tx(user_id, Moment.epoch(), role.rank())
  make_edit(edit after)
  saved_state.run_rules(before, after, edit tx)
  tx.broken_rule.map(error => "{error.text()}")
}

test "only a coordinator can set someone else's name" {
  expect broken_rule(each("ann", "kostas"), db => db.names.put("ann", "Ann")) is none
  expect broken_rule("bo", db => db.names.put("ann", "Ann")) is not none
}

test "only a coordinator can change the stands, agencies and agents" {
  expect broken_rule("ann", db => db.agents.put("ann", "zephyr")) is not none
  expect broken_rule("ann", db => db.agencies.put("mine", Agency { name: "Mine" })) is not none
  expect broken_rule("kostas", db => db.stands.put("2", stand("2"))) is none
  expect broken_rule("ann", db => db.stands.put(each("1", "2"), stand("2"))) is not none
}
