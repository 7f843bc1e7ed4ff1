// These tests break each rule in state.stet on purpose. The mutations never do, so nothing else
// would notice if a rule were weakened or removed.

// Olga is the organizer.
fn rank_of(user_id: Str) -> Int {
  if user_id == "olga" { Role.organizer.rank() } else { 0 }
}

const open_round = Round { details: RoundDetails { title: "Swap" } }

fn sample() -> State {
  var db = State {}
  db.rounds.insert("open", open_round)
  db
}

// Returns the name of the rule that stops `user_id` from making this edit to the sample.
fn refusal(user_id: Str, make_edit: fn(edit State)) -> Text? {
  before = sample()
  var after = copy before, tx = saved_state.fake_tx(user_id, Moment.epoch(), rank_of(user_id))
  make_edit(edit after)
  saved_state.run_rules(before, after, edit tx)
  tx.broken_rule.map(rule => "{rule.text()}")
}

test "only an organizer can set someone else's name" {
  expect refusal(each("ann", "olga"), db => db.names.put("ann", "Ann")) is none
  expect refusal("bo", db => db.names.put("ann", "Ann"))
    == "only an organizer can set someone else's name"
}

test "only an organizer can run a round" {
  rule = "only an organizer can run a round"
  expect refusal("olga", db => db.rounds.put("new", open_round)) is none
  expect refusal("ann", db => db.rounds.put("new", open_round)) == rule
  expect refusal("ann", db => db.rounds.remove("open")) == rule
}
