import calls { Edit, ExportCall }
import sim
import tasks
import test_tabs { css }
import time
import server/http
import server/private_rows { Private }
import server/scenarios { TestClient, wait }
import ../share/details { GameDetails }
import ./helpers {
  Club, close_round, closing_of, club_in_a_loop, copying_list, first_list, invited, joined, listed,
  moves, new_club, retitle, signed_in, started_round, take_out, ticking, unticking,
}
import ./main { play, play_within }
import ./notes
import ./people
import ./rounds

with scenarios

const whole_loop: List<Text> = ["Azul: ann to cy", "Catan: cy to bo", "Brass: bo to ann"]

test "games go round a loop, in place of a swap that would move fewer" {
  play(() => {
    Club { round, bo, azul, brass, .. } = club_in_a_loop()
    bo.send(ticking(brass, azul))
    expect moves(bo, round).is_empty()
    close_round(round)
    expect moves(bo, round) == whole_loop
  })
}

test "nobody gives up a game if one link of their loop is unticked, edited or removed" {
  play(() => {
    Club { round, bo, brass, catan, .. } = club_in_a_loop()
    match each("untick", "edit", "remove") {
      "untick" => bo.send(unticking(brass, catan))
      "edit" => retitle(bo, brass, "Brass", "Uno")
      else => take_out(bo, brass, "Brass")
    }

    close_round(round)
    expect moves(bo, round).is_empty()
  })
}

test "a tick on a game that's taken out doesn't pass to the next that's listed" {
  play(() => {
    (ann, bo, round) = (joined("ann"), joined("bo"), started_round())
    (azul, brass) = (listed(ann, round, "Azul"), listed(bo, round, "Brass"))
    ann.send(ticking(azul, brass))
    take_out(bo, brass, "Brass")
    bo.send(ticking(listed(bo, round, "Catan"), azul))
    close_round(round)
    expect moves(ann, round).is_empty()
  })
}

test "two collectors who want the same game each have a chance, but only one gets it" {
  set_time_limit(2m)
  play(() => {
    (ann, bo, cy, admin) = (joined("ann"), joined("bo"), joined("cy"), signed_in("admin"))
    has_hopeless_tick = each(false, true)
    var outcomes = Set<List<Text>>()
    for _ in 0..30 {
      round = admin.send(Server.rounds.start(RoundDetails { title: "Spring swap" }))
      azul = listed(ann, round, "Azul")
      for rival in [copy bo, copy cy] {
        offer = listed(rival, round, "Offer")
        rival.send(ticking(offer, azul))
        ann.send(ticking(azul, offer))
      }

      // Agricola can't trade, since Ann has ticked nothing for it.
      if has_hopeless_tick {
        cy.send(ticking(first_list(cy, round).game_id, listed(ann, round, "Agricola")))
      }

      admin.send(closing_of(round))
      outcomes.add(moves(ann, round))
    }

    expect outcomes.size == 2
    expect outcomes.has(["Azul: ann to bo", "Offer: bo to ann"])
    expect outcomes.has(["Azul: ann to cy", "Offer: cy to ann"])
  })
}

test "a collector doesn't always get the game that they ticked first" {
  set_time_limit(2m)
  play(() => {
    (ann, bo, admin) = (joined("ann"), joined("bo"), signed_in("admin"))
    var received_for_azul = Set<Text>()
    for _ in 0..30 {
      round = admin.send(Server.rounds.start(RoundDetails { title: "Spring swap" }))
      (azul, agricola) = (listed(ann, round, "Azul"), listed(ann, round, "Agricola"))
      (brass, bus) = (listed(bo, round, "Brass"), listed(bo, round, "Bus"))
      for wanted in [copy brass, copy bus] { ann.send(ticking(azul, wanted)) }
      for wanted in [copy bus, copy brass] { ann.send(ticking(agricola, wanted)) }
      bo.send(ticking(brass, azul))
      bo.send(ticking(bus, agricola))
      admin.send(closing_of(round))
      note = ann.send(Server.notes.mine(round)) else panic("the round has closed")
      received_for_azul.add(note.swaps[0].incoming.game.title)
    }

    expect received_for_azul.has("Brass") and received_for_azul.has("Bus")
  })
}

test "a disabled collector's games stay out of the trades" {
  play(() => {
    (Club { round, ann, azul, .. }, (di, di_id)) = (new_club(), invited("di"))
    dune = listed(di, round, "Dune")
    di.send(ticking(dune, azul))
    ann.send(ticking(azul, dune))
    is_disabled = each(true, false)
    signed_in("admin").send(Server.people.set_disabled(di_id, is_disabled))
    close_round(round)
    expect moves(ann, round).size == if is_disabled { 0 } else { 2 }
  })
}

test "only an organizer can close a round, and only once" {
  play(() => {
    (Club { round, ann, .. }, (olga, _)) = (new_club(), invited("olga", :organizer))
    expect ann.send(closing_of(round)) fails e and e.kind is :forbidden
    expect olga.send(closing_of(round, "An old title")) fails e and e.code == "changed_elsewhere"
    olga.send(closing_of(round))
    expect close_round(round) fails e and e.message == "This round has already closed."
  })
}

test "editing a round leaves it open, and its games trade when it does close" {
  play(() => {
    (Club { round, ann, bo, azul, brass, .. }, (olga, _)) =
      (new_club(), invited("olga", :organizer))
    ann.send(ticking(azul, brass))
    bo.send(ticking(brass, azul))

    // The new day is today, or a later one.
    edited = RoundDetails {
      title: "Last call",
      closes_on: time.Date.parse(each("2027-03-01", "2027-03-02")),
    }

    _ = olga.send(
      Server.rounds.update(round, Edit.of(RoundDetails { title: "Spring swap" }, edited))
    )
    wait(72h)
    expect ann.send(Server.rounds.one(round)).closed_at is none
    olga.send(Server.closing.close(round, Seen.of(edited)))
    expect moves(ann, round) == ["Azul: ann to bo", "Brass: bo to ann"]
  })
}

test "closing an empty round leaves another alone" {
  play(() => {
    Club { round, ann, azul, catan, .. } = club_in_a_loop()
    close_round(started_round())
    ann.send(ticking(azul, catan))
    expect moves(ann, round).is_empty()
  })
}

test "neither games nor want lists change once the round has closed" {
  play(() => {
    Club { round, ann, azul, brass, catan, .. } = club_in_a_loop()
    close_round(round)
    reason = "This round has closed, so its games and want lists can't change."
    expect listed(ann, round, "Agricola") fails e and e.message == reason
    expect retitle(ann, azul, "Azul", "Uno") fails e and e.message == reason
    expect take_out(ann, azul, "Azul") fails e and e.message == reason
    expect take_out(signed_in("admin"), azul, "Azul") fails e and e.message == reason
    expect ann.send(ticking(azul, catan)) fails e and e.message == reason
    expect ann.send(unticking(azul, brass)) fails e and e.message == reason
    expect first_list(ann, round).wanted == [brass]
  })
}

test "if an untick races two closings, one closes, and the untick counts or is refused" {
  set_time_limit(2m)
  play(() => {
    (Club { round, ann, azul, brass, .. }, admin) = (club_in_a_loop(), signed_in("admin"))
    replies = simulate(only: [], () => tasks.map_index(3, i => {
      if i == 1 {
        ann.post_call(unticking(azul, brass))
      } else {
        admin.post_call(closing_of(round))
      }
    }))

    worked = replies.map(reply => reply.status() == 200)
    expect worked[0] != worked[2]
    expect moves(ann, round) == if worked[1] { [] } else { whole_loop }
  })
}

test "a round closes with all of its trades, even if the server crashes or its disk fails" {
  set_time_limit(5m)
  play(() => {
    Club { round, ann, .. } = club_in_a_loop()
    same_call = signed_in("admin").with_header("idempotency-key", "closing")
    _ = simulate(() => same_call.post_call(closing_of(round)))
    same_call.send(closing_of(round))
    expect moves(ann, round) == whole_loop
  })
}

test "a tick that arrives after the organizer's press is refused, and goes back" with test_tabs {
  play(() => {
    Club { round, ann, .. } = club_in_a_loop()
    (tab, office) =
      (ann.open_tab("/rounds/{round}/mine"), signed_in("admin").open_tab("/rounds/{round}"))
    expect not tab.is_visible("Close round") and not tab.is_visible("Edit round")
    tab.set_network(:late_request(5s))
    tab.click("Accept Brass from bo")
    office.click("Close round")
    office.click("Close and trade")
    tab.set_network(:ok)
    wait(7s)
    expect tab.has_text(css("body"), "This round has closed, so its games and want lists can't")
    expect tab.is_checked("Accept Brass from bo") and tab.is_disabled("Accept Brass from bo")
    expect not tab.is_visible("Edit game") and not tab.is_visible("List a game")
    expect moves(ann, round) == whole_loop
  })
}

test "the organizer is told plainly if a round is too large to close, and it stays open"
    with test_tabs {
  set_time_limit(2m)
  sim.allow_panics(1)
  play_within(each(http.Options { memory: 256 << 10 }, http.Options { cpu: 1ms }), () => {
    (round, ann, bo) = (started_round(), joined("ann"), joined("bo"))
    anns = List.filled_by(100, _ => listed(ann, round, "Azul"))
    bos = List.filled_by(100, _ => listed(bo, round, "Brass"))
    for (owner, own, wanted) in [(copy ann, copy anns, copy bos), (bo, bos, anns)] {
      for id in wanted { owner.send(ticking(own[0], id)) }
      for id in own[1..] { _ = owner.send(copying_list(own[0], id)) }
    }

    office = signed_in("admin").open_tab("/rounds/{round}/note")
    office.click("Close round")
    office.click("Close and trade")
    expect office.has_text(css("body"), "This round is too large to close, so it's still open.")
    expect ann.send(Server.rounds.one(round)).closed_at is none
  })
}

// ## The largest rounds, to scale

// A tenth of 2,000 games, with a tenth of each collector's 100 groups, can have a hundredth of the
// ticks and of the groups. So that has to close in a hundredth of a request's memory.
const scaled_games = 200
const scaled_memory = (256 << 20) / 100

fn game_id(number: Int) -> Text { number.zero_pad(32) }

// Each collector accepts the games that `wants` allows, through groups unless `group_count` is 0.
fn scaled_round(games_each: Int, group_count: Int, wants: fn(Int, Int) -> Bool) -> State {
  var db = state.empty()
  round_id = "r".repeat(32)
  for owner in 0..scaled_games / games_each {
    owner_id: Text = "m{game_id(owner)}"
    var list = state.WantList {}, groups = state.Groups { last_id: group_count }
    for id in 1..=group_count {
      groups.names[id] = "A group"
      _ = list.group_ids.add(id)
    }

    for other in 0..scaled_games {
      if other / games_each == owner or not wants(owner, other / games_each) { continue }
      if group_count == 0 {
        list.ticks[game_id(other)] = 1
      } else {
        groups.places[game_id(other)] = Place { group_id: other % group_count + 1, revision: 1 }
      }
    }

    db.secrets.put_groups(round_id, owner_id, Private(owner_id, groups))
    for number in owner * games_each..(owner + 1) * games_each {
      db.games.insert(game_id(number), Game {
        round_id,
        owner_id,
        details: GameDetails { title: "Go" },
      })

      db.secrets.put_want_list(game_id(number), Private(owner_id, list))
    }
  }

  db
}

test "whatever is ticked, the trades are chosen within a request's memory" {
  set_time_limit(2m)
  (games_each, group_count) = (each(1, 10), each(0, 1, 10))

  // If each collector only wants later ones' games, only the last can start a loop.
  is_one_way = each(false, true)
  last = scaled_games / games_each - 1
  db = scaled_round(games_each, group_count, (owner, other) => {
    not is_one_way or other > owner or (owner == last and other == 0)
  })

  ids = List.filled_by(scaled_games, number => game_id(number))
  limits = tasks.Limits { memory: scaled_memory }
  moved = tasks.isolated(limits: limits, () => choose_trades(db, ids).size)
  expect moved == if group_count == 1 { last + 1 } else { scaled_games }
}
