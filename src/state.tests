// These tests break each rule in `State.rules` on purpose. The mutations never do, so nothing else
// would notice if a rule were weakened or removed. The same works for a rule that you add.

import ../share/weekly { Weekly }
import ./book { Plan }

// The tests are set in week 10, and the leeks are wanted from week 9.
const now = Moment.from_ms(68 * 86_400_000)

fn leeks(need: [weekly.Crates], revision: Int) -> Crop {
  Crop { plan: Plan { name: "Leeks", crate: "", need: Weekly.starting(9, need) }, revision }
}

fn entry_by(author_id: Str) -> Private<Entry> {
  entry = Entry { event: :planned(150), at: now, author_id, grower_id: none, revision: none }
  Private(department, entry)
}

fn sample_state() -> State {
  var sample = State {}
  sample.crops.insert("leeks", leeks([50, 50, 50], 7))
  sample.history.insert(("leeks", "1"), entry_by("bo"))
  sample
}

// Returns the first rule that's broken if Ann, in this role, makes this edit.
fn broken_by(role: Role, make_edit: fn(edit State)) -> Text? {
  before = sample_state()
  var after = copy before, tx = saved_state.fake_tx("ann", now, role.rank())
  make_edit(edit after)
  saved_state.run_rules(before, after, edit tx)
  tx.broken_rule.map(error => "{error.text()}")
}

test "only a manager can set someone else's name" {
  expect broken_by(:buyer, db => db.names.put("ann", "Ann")) is none
  expect broken_by(:manager, db => db.names.put("bo", "Bo")) is none
  expect broken_by(:buyer, db => db.names.put("bo", "Bo"))
    == "only a manager can set someone else's name"
}

test "only a manager sets the crates wanted" {
  rule = "only a manager sets the crates wanted"
  expect broken_by(:manager, db => db.crops.put("leeks", leeks([50], 8))) is none
  expect broken_by(:buyer, db => db.crops.put(each("leeks", "more"), leeks([50], 8))) == rule
  expect broken_by(:buyer, db => db.crops.remove("leeks")) == rule
}

test "a new plan is a new revision" {
  rule = "a new plan is a new revision"
  expect broken_by(:manager, db => db.crops.put("leeks", leeks([50], 7))) == rule
  expect broken_by(:buyer, db => db.crops.put("leeks", leeks([50, 50, 50], 6))) == rule
}

test "the history is never rewritten, or written under another's name" {
  rule = "the history is never rewritten"
  expect broken_by(:buyer, db => db.history.put(("leeks", "2"), entry_by("ann"))) is none
  expect broken_by(:manager, db => db.history.put(("leeks", "1"), entry_by("ann"))) == rule
  expect broken_by(:manager, db => db.history.remove(("leeks", "1"))) == rule
  expect broken_by(:manager, db => db.history.put(("leeks", "2"), entry_by("bo")))
    == "nobody writes in the history under another's name"
}
