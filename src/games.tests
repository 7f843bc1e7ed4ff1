import server/scenarios { TestClient, anonymous, kill, start }
import ./account { joined, signed_in }
import ./main { play }
import ./rounds { started_round }

with scenarios

// Lists a game, and returns its id.
pub fn listed(owner: TestClient, round_id: Str, title: Str) -> Text {
  owner.send(Server.games.add(round_id, GameDetails { title }))
}

pub fn retitle(owner: TestClient, id: Str, from: Str, to: Str) {
  change = Edit.of(GameDetails { title: from }, GameDetails { title: to })
  _ = owner.send(Server.games.update(id, change))
}

pub fn take_out(user: TestClient, id: Str, title: Str) {
  user.send(Server.games.remove(id, Seen.of(GameDetails { title })))
}

fn titles(user: TestClient, round_id: Str) -> List<Text> {
  user.send(Server.games.list(round_id)).map(game => Text(game.details.title))
}

test "each round has its own games, which a visitor can't see" {
  play(() => {
    (ann, bo, spring, summer) = (joined("ann"), joined("bo"), started_round(), started_round())
    _ = (listed(ann, spring, "Azul"), listed(bo, spring, "Brass"), listed(ann, summer, "Catan"))
    expect titles(bo, spring) == ["Azul", "Brass"] and titles(bo, summer) == ["Catan"]
    expect titles(anonymous(), spring) fails e and e.kind is :signed_out
    expect listed(ann, "nowhere", "Dune") fails e and e.message == "There's no such round."
  })
}

test "only its owner edits a game, and only they or an organizer can remove it" {
  play(() => {
    (ann, bo, admin, round) = (joined("ann"), joined("bo"), signed_in("admin"), started_round())
    azul = listed(ann, round, "Azul")
    expect take_out(bo, azul, "Azul") fails e and e.message == "That isn't your game."
    expect retitle(bo, azul, "Azul", "Uno") fails e and e.kind is :forbidden
    expect retitle(admin, azul, "Azul", "Uno") fails e and e.kind is :forbidden
    take_out(if each(true, false) { ann } else { admin }, azul, "Azul")
    expect titles(bo, round).is_empty()
  })
}

test "a screen that's out of date can't edit or remove a game" {
  play(() => {
    (ann, round) = (joined("ann"), started_round())
    azul = listed(ann, round, "Azul")
    retitle(ann, azul, "Azul", "Azul Duel")
    expect retitle(ann, azul, "Azul", "Azul Mini") fails e and e.code == "changed_elsewhere"
    expect take_out(ann, azul, "Azul") fails e and e.code == "changed_elsewhere"
    expect titles(ann, round) == ["Azul Duel"]
  })
}

test "a game is listed once, even if it's sent again after a restart" {
  play(() => {
    (ann, round) = (joined("ann"), started_round())
    same_call = ann.with_header("idempotency-key", "first-game")
    _ = listed(same_call, round, "Azul")
    kill()
    start([])
    _ = listed(same_call, round, "Azul")
    expect titles(ann, round) == ["Azul"]
  })
}

test "a collector can list 100 games in each round" {
  play(() => {
    (ann, round) = (joined("ann"), started_round())
    for number in 1..=100 { _ = listed(ann, round, "Game {number}") }
    expect listed(ann, round, "One more") fails e and e.message.contains("up to 100 games")
    _ = (listed(ann, started_round(), "One more"), listed(joined("bo"), round, "Brass"))
  })
}
