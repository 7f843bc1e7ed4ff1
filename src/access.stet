// Who may see and do what. Queries and mutations get their rows from these functions, and don't
// test the user themselves.
import calls
import ./state { Round, State }

// Everyone who is signed in may see every round.
pub fn round(db: State, id: Str) -> Round {
  db.rounds.get(id) else fail calls.not_found("There's no such round.")
}
