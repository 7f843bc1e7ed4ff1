import calls { ExportCall, Seen }
import tasks
import server/scenarios { TestClient, stored_rows }
import ./account { joined, signed_in }
import ./closing { close_round, moves }
import ./games { listed, retitle, take_out }
import ./groups { grouping, groups_of }
import ./main { play }
import ./rounds { started_round }
import ./wants { Club, new_club, ticking, ticking_group, unticking }

with scenarios

pub fn copying_list(from_id: Str, to_id: Str) -> ExportCall<Tally> {
  Server.copying.copy_ticks(from_id, to_id)
}

fn list_of(owner: TestClient, round_id: Str, game_id: Str) -> WantList {
  lists = owner.send(Server.wants.mine(round_id))
  copy lists.first_where(list => list.game_id == game_id) else panic("it's one of their games")
}

// Ann has ticked Catan and a group of both Dunes for Azul, and Hive for Brass.
data Shelves {
  round: Text,
  ann: TestClient,
  bo: TestClient,
  cy: TestClient,
  azul: Text,
  brass: Text,
  catan: Text,
  bos_dune: Text,
  cys_dune: Text,
  hive: Text,
  dunes: Int,
}

fn shelves() -> Shelves {
  (round, ann, bo, cy) = (started_round(), joined("ann"), joined("bo"), joined("cy"))
  (azul, brass) = (listed(ann, round, "Azul"), listed(ann, round, "Brass"))
  (catan, bos_dune) = (listed(bo, round, "Catan"), listed(bo, round, "Dune"))
  (cys_dune, hive) = (listed(cy, round, "Dune"), listed(cy, round, "Hive"))
  dunes = ann.send(grouping(round, "Dune", [bos_dune, cys_dune]))
  for call in [ticking(azul, catan), ticking_group(azul, dunes), ticking(brass, hive)] {
    ann.send(call)
  }

  Shelves { round, ann, bo, cy, azul, brass, catan, bos_dune, cys_dune, hive, dunes }
}

// ## Within a round

test "case 1: copying adds a list's games and groups, and a second time adds nothing" {
  play(() => {
    Shelves { round, ann, azul, brass, catan, hive, dunes, .. } = shelves()
    for added in [2, 0] {
      expect ann.send(copying_list(azul, brass)) == Tally { added, not_copied: 0 }
      expect ann.send(Server.wants.mine(round)) == [
        WantList { game_id: azul, wanted: [catan], group_ids: [dunes] },
        WantList { game_id: brass, wanted: [hive, catan], group_ids: [dunes] },
      ]
    }
  })
}

test "case 2: a copied tick outlasts the one that it came from, and trades" {
  play(() => {
    Shelves { round, ann, bo, azul, brass, catan, hive, .. } = shelves()
    _ = ann.send(copying_list(azul, brass))
    ann.send(unticking(azul, catan))
    expect list_of(ann, round, brass).wanted == [hive, catan]
    bo.send(ticking(catan, brass))
    close_round(round)
    expect moves(ann, round) == ["Brass: ann to bo", "Catan: bo to ann"]
  })
}

test "case 3: a copied group still gives just one game" {
  play(() => {
    Shelves { round, ann, bo, cy, azul, brass, bos_dune, cys_dune, .. } = shelves()
    _ = ann.send(copying_list(azul, brass))
    bo.send(ticking(bos_dune, azul))
    cy.send(ticking(cys_dune, brass))
    close_round(round)
    expect moves(ann, round) is ["Azul: ann to bo", "Dune: bo to ann"]
      | ["Brass: ann to cy", "Dune: cy to ann"]
  })
}

test "a voided tick isn't copied, and doesn't spoil one that counts" {
  play(() => {
    Shelves { round, ann, bo, azul, brass, catan, hive, .. } = shelves()
    retitle(bo, catan, "Catan", "Uno")
    expect ann.send(copying_list(azul, brass)) == Tally { added: 1, not_copied: 1 }
    expect list_of(ann, round, brass).wanted == [hive] and list_of(ann, round, brass).outdated == []

    ann.send(ticking(brass, catan, revision: 2))
    expect ann.send(copying_list(azul, brass)) == Tally { added: 0, not_copied: 0 }
    expect list_of(ann, round, brass).wanted == [hive, catan]

    expect ann.send(copying_list(brass, azul)) == Tally { added: 2, not_copied: 0 }
    expect list_of(ann, round, azul).wanted == [catan, hive]
  })
}

test "a game that was taken out, or a deleted group, is neither copied nor counted" {
  play(() => {
    Shelves { round, ann, bo, azul, brass, catan, hive, dunes, .. } = shelves()
    take_out(bo, catan, "Catan")
    ann.send(Server.groups.delete(round, dunes, Seen.of("Dune")))
    expect ann.send(copying_list(azul, brass)) == Tally { added: 0, not_copied: 0 }
    expect list_of(ann, round, brass) == WantList { game_id: brass, wanted: [hive] }
  })
}

test "copies and ticks that are made at the same time are all kept, and counted once" {
  play(() => {
    Shelves { round, ann, bo, azul, brass, catan, hive, .. } = shelves()
    bus = listed(bo, round, "Bus")
    added = simulate(only: [], () => {
      tasks.map_index(3, i => {
        if i < 2 { return ann.send(copying_list(azul, brass)).added }
        ann.send(ticking(brass, bus))
        0
      })
    })

    expect added.sum() == 2 and list_of(ann, round, brass).wanted.sorted() == [catan, hive, bus]
  })
}

// ## Refusals

// Returns why a copy is refused, having checked that it changed no list.
fn refusal(user: TestClient, from_id: Str, to_id: Str) -> Text {
  before = stored_rows("want_lists")
  _ = user.send(copying_list(from_id, to_id)) catch e {
    expect stored_rows("want_lists") == before
    return "{e.message}"
  }

  "not refused"
}

test "case 7: copying is refused once either game is taken out, or the round has closed" {
  play(() => {
    Shelves { round, ann, azul, brass, .. } = shelves()
    if each(true, false) {
      take_out(ann, azul, "Azul")
      expect refusal(ann, azul, brass) == "That game has been taken out of the round."
      expect refusal(ann, brass, azul) == "That game has been taken out of the round."
    } else {
      close_round(round)
      expect refusal(ann, azul, brass)
        == "This round has closed, so its games and want lists can't change."
    }
  })
}

test "case 7: nobody else can copy from or to a list, or tell by trying whether it has ticks" {
  play(() => {
    Shelves { round, ann, bo, azul, brass, .. } = shelves()
    unticked = listed(ann, round, "Agricola")
    for other in [bo, signed_in("admin")] {
      own = listed(other, round, "Bus")
      other.send(ticking(own, brass))
      for hers in [copy azul, copy unticked] {
        for (from_id, to_id) in [(hers, own), (own, hers), (hers, brass)] {
          expect refusal(other, from_id, to_id) == "That isn't your game."
        }
      }
    }
  })
}
