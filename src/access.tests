import calls { Edit, Seen }
import server/access_test { Customer }
import server/scenarios { TestClient, anonymous }
import server/two_worlds
import ../share/details { RoundDetails }
import ./copying
import ./deliveries
import ./games
import ./groups
import ./helpers {
  Club, changes_to, choice, close_round, closing_of, club_in_a_loop, copying_list, disabling,
  giving_address, grouping, invited, joined, listed, new_club, retitle, signed_in, started_round,
  take_out, ticking, ticking_group,
}
import ./main { play }
import ./notes
import ./people
import ./rounds
import ./trades
import ./wants

// This fails if a collector can see or change what's another's, or use what's only for organizers.
// It finds each export by itself, and what the app is meant to share is listed here.
test "each route keeps users apart" with scenarios {
  set_time_limit(5m)
  access_test.run(play, set_up_users, [
    :shared("/_calls/account/join"),
    :shared("/_calls/reset/*"),
    :shared("/_calls/rounds/list"),
    :shared("/_calls/rounds/one"),
    :shared("/_calls/games/list"),
    :shared("/_calls/trades/outcome"),
    :shared("/_calls/notes/at_risk"),  // It only gives games' ids. A test below checks which.
    :shared_input("/_calls/games/add", "round_id"),
    :shared_input("/_calls/wants/set", "wanted_id"),
    :shared_input("/_calls/groups/add", "round_id"),
    :shared_input("/_calls/groups/add", "game_id"),
    :shared_input("/_calls/notes/mine", "round_id"),
  ])
}

// The test above lets a `:shared` route send anything. This one plays a scene twice, changing only
// a secret, and fails if any route then sends an outsider something different.
test "only organizers can tell what a collector's email address is" with scenarios {
  set_time_limit(5m)
  two_worlds.run(play, worlds => {
    (admin, (bo, _)) = (signed_in("admin"), invited("bo"))
    _ = worlds.secretly_either(
      owner: admin,
      outsiders: [bo, anonymous()],
      () => admin.post_call(Server.people.invite("Ann", "ann@example.com", :collector)),
      () => admin.post_call(Server.people.invite("Ann", "amy@example.com", :collector)),
    )

    // two_worlds can't find arguments for this call by itself.
    round = started_round()
    _ = bo.send(grouping(round, "Any", [listed(admin, round, "Azul")]))
  })
}

test "nobody can tell what's on another's want list, or that it has any ticks" with scenarios {
  set_time_limit(5m)
  two_worlds.run(play, worlds => {
    Club { round, ann, bo, azul, brass, catan, .. } = new_club()
    outsiders = [copy bo, organizer(), signed_in("admin"), anonymous()]
    _ = worlds.secretly(owner: ann, outsiders: outsiders, () => ann.post_call(ticking(azul, brass)))
    for user in outsiders { read_round(user, round) }
    bo.send(ticking(brass, azul))
    _ = bo.send(grouping(round, "Any", [catan]))
    for user in outsiders[..] + [ann] { read_round(user, round) }

    retitle(bo, brass, "Brass", "Bus")
    take_out(bo, brass, "Bus")
  })
}

test "a tick that wasn't used stays hidden once the round has closed" with scenarios {
  set_time_limit(5m)
  two_worlds.run(play, worlds => {
    Club { round, ann, cy, azul, catan, .. } = club_in_a_loop()
    outsiders = [cy, organizer(), signed_in("admin")]
    _ = worlds.secretly(owner: ann, outsiders: outsiders, () => ann.post_call(ticking(azul, catan)))
    close_round(round)
    for user in outsiders[..] + [ann] { read_round(user, round) }
  })
}

test "nobody can tell that a collector has a group, even by trying to use it" with scenarios {
  set_time_limit(5m)
  two_worlds.run(play, worlds => {
    Club { round, ann, bo, azul, brass, catan, .. } = new_club()
    ann.send(ticking(azul, catan))
    admin = signed_in("admin")
    outsiders = [copy bo, organizer(), copy admin, anonymous()]
    _ = worlds.secretly(
      owner: ann,
      outsiders: outsiders,
      () => ann.post_call(grouping(round, "Dune", [catan])),
    )
    for user in outsiders { read_round(user, round) }

    // A collector's first group in a round has the id 1.
    for user in [copy bo, copy admin] {
      expect changes_to(user, round, 1, catan, azul)
        == List<Text>.filled(5, "You have no such group in this round.")
      for offered in [copy azul, copy brass] { expect user.send(ticking_group(offered, 1)) fails _ }
    }

    _ = bo.send(grouping(round, "Dune", [catan]))
    admin.send(closing_of(round))
    for user in outsiders[..] + [ann] { read_round(user, round) }
  })
}

test "nobody can tell that a collector has copied a list" with scenarios {
  set_time_limit(5m)
  two_worlds.run(play, worlds => {
    Club { round, ann, bo, azul, brass, catan, .. } = new_club()
    (agricola, bus) = (listed(ann, round, "Agricola"), listed(bo, round, "Bus"))
    ann.send(ticking(azul, brass))
    ann.send(ticking_group(azul, ann.send(grouping(round, "Any", [catan]))))
    outsiders = [copy bo, organizer(), signed_in("admin"), anonymous()]
    _ = worlds.secretly(
      owner: ann,
      outsiders: outsiders,
      () => ann.post_call(copying_list(azul, agricola)),
    )
    for user in outsiders {
      read_round(user, round)
      _ = user.post_call(copying_list(agricola, bus))
      _ = user.post_call(copying_list(bus, agricola))
    }

    _ = bo.send(copying_list(brass, bus))
    _ = bo.send(grouping(round, "Any", [catan]))
  })
}

test "only someone who has to send a collector a game can tell their address" with scenarios {
  set_time_limit(5m)
  two_worlds.run(play, worlds => {
    Club { round, ann, bo, cy, .. } = club_in_a_loop()
    close_round(round)
    outsiders = [bo, organizer(), signed_in("admin"), anonymous()]
    _ = worlds.secretly(
      owner: cy,
      outsiders: outsiders,
      () => cy.post_call(giving_address("cy", "3 Cedar Lane")),
    )
    for user in outsiders[..] + [ann] { read_round(user, round) }
  })
}

test "nobody can tell which of a collector's games they'd give for which, even as those change"
    with scenarios {
  set_time_limit(5m)
  two_worlds.run(play, worlds => {
    Club { round, ann, bo, cy, azul, brass, catan } = club_in_a_loop()
    olga = organizer()
    (agricola, bus, onitama) =
      (listed(ann, round, "Agricola"), listed(bo, round, "Bus"), listed(olga, round, "Onitama"))
    olga.send(ticking(onitama, brass))
    bo.send(ticking(bus, catan))
    outsiders = [copy bo, cy, copy olga]
    _ = worlds.secretly_either(
      owner: ann,
      outsiders: outsiders,
      () => ann.post_call(ticking(agricola, bus)),
      () => ann.post_call(ticking(azul, onitama)),
    )
    for user in outsiders { read_round(user, round) }

    // These void the secret tick in each world, so the same loop trades in both.
    retitle(bo, bus, "Bus", "Bohnanza")
    take_out(olga, onitama, "Onitama")
    for user in outsiders { read_round(user, round) }
    olga.send(closing_of(round))
    for user in outsiders[..] + [ann] { read_round(user, round) }
  })
}

test "a sender can't tell their recipient's address once the game has arrived" with scenarios {
  set_time_limit(5m)
  two_worlds.run(play, worlds => {
    Club { round, ann, cy, azul, .. } = club_in_a_loop()
    close_round(round)
    cy.send(Server.deliveries.set_arrived(azul, true))
    outsiders = [copy ann, organizer()]
    _ = worlds.secretly(
      owner: cy,
      outsiders: outsiders,
      () => cy.post_call(giving_address("cy", "3 Cedar Lane")),
    )
    _ = ann.post_call(Server.deliveries.set_arrived(azul, false))
    for user in outsiders { read_round(user, round) }
  })
}

test "a collector can't tell that another is disabled, unless a game between them is still due"
    with scenarios {
  set_time_limit(5m)
  two_worlds.run(
    play,
    worlds => {
      Club { round, ann, cy, brass, .. } = club_in_a_loop()
      ((di, _), admin) = (invited("di"), signed_in("admin"))
      _ = di.send(grouping(round, "Any", [brass]))
      _ = listed(di, round, "Dune")
      close_round(round)
      ann.send(Server.deliveries.set_arrived(brass, true))
      (outsiders, call) = ([di, ann, anonymous()], disabling("bo"))
      _ = worlds.secretly(owner: admin, outsiders: outsiders, () => admin.post_call(call))
      for user in outsiders[..] + [cy] { read_round(user, round) }
    },
    except: ["POST /_calls/account/sign_in"],
  )  // The test knows Bo's password.
}

fn organizer() -> TestClient { invited("olga", :organizer).0 }

// two_worlds calls every query by itself, but only once a scene has ended. So the scenes make these
// reads along the way.
fn read_round(user: TestClient, round: Str) {
  _ = user.post_call(Server.rounds.one(round))
  _ = user.post_call(Server.games.list(round))
  _ = user.post_call(Server.wants.mine(round))
  _ = user.post_call(Server.groups.mine(round))
  _ = user.post_call(Server.copying.sources(round))
  _ = user.post_call(Server.notes.mine(round))
  _ = user.post_call(Server.notes.at_risk(round))
  _ = user.post_call(Server.trades.outcome(round))
}

// List what a lower role may use after `except`, so that a route that's added later is refused too.
const only_for_organizers = """
  /_calls/people/* /_calls/closing/* /_calls/rounds/* except /_calls/rounds/list /_calls/rounds/one
  """

const only_for_admins = """
  /_calls/people/* except /_calls/people/list /_calls/people/invite /_calls/people/withdraw
  /_calls/people/set_disabled
  """

// This is called for each of two users, on one server. If the test can't make an export work, it
// prints a line to add here, and a release waits for that.
fn set_up_users(name: Str) -> Customer {
  (user, signed_out, admin) = (joined(name), joined("old-{name}"), signed_in("admin"))
  expect signed_out.post("/_calls/sign_out", "").status() == 204
  ((clerk, _), (leaver, leaver_id)) =
    (invited("clerk-{name}", :organizer), invited("left-{name}", :organizer))
  round = started_round("Swap for {name}")
  _ = user.send(giving_address(name, "House of {name}"))
  _ = leaver.send(giving_address("left-{name}", "Next door to {name}"))
  run_rounds(admin)
  list_games(user, round, name)
  finish_a_trade(user, leaver, admin, name)
  (offered, _) = want_each_other(user, leaver, round, name)
  _ = user.send(copying_list(offered, listed(user, round, "Twin of {name}")))
  make_groups(user, leaver, round, name)
  Customer {
    people: [user],
    staff: [copy admin, copy clerk],  // The tests above cover what's hidden from them.
    staff_only: [only_for_organizers],
    refused: [(signed_out, "/_calls/account/my_name"), (clerk, only_for_admins)],
    leavers: [(leaver, admin.new_call(Server.people.set_disabled(leaver_id, true)))],
  }
}

fn run_rounds(admin: TestClient) {
  (id, slip, mended) =
    (started_round("Slip"), RoundDetails { title: "Slip" }, RoundDetails { title: "Mended" })
  _ = admin.send(Server.rounds.update(id, Edit.of(slip, mended)))
  admin.send(Server.rounds.delete(id, Seen.of(mended)))
}

fn list_games(user: TestClient, round: Str, name: Str) {
  retitle(user, listed(user, round, "Game of {name}"), "Game of {name}", "Box of {name}")
  take_out(user, listed(user, round, "Slip of {name}"), "Slip of {name}")
}

fn make_groups(user: TestClient, other: TestClient, round: Str, name: Str) {
  (first, second) = (listed(other, round, "First copy"), listed(other, round, "Second copy"))
  slip = user.send(grouping(round, "Slip of {name}", [first]))
  user.send(Server.groups.delete(round, slip, Seen.of("Slip of {name}")))
  id = user.send(grouping(round, "Group of {name}", [first]))
  _ = user.send(Server.groups.rename(round, id, Edit.of("Group of {name}", "Set of {name}")))
  user.send(ticking_group(listed(user, round, "Spare of {name}"), id))
  user.send(Server.groups.put_in(round, id, [choice(second)]))
  user.send(Server.groups.accept(round, id, choice(first)))
  user.send(Server.groups.take_out(round, id, second))
}

fn finish_a_trade(user: TestClient, other: TestClient, admin: TestClient, name: Str) {
  round = started_round("Past swap for {name}")
  (given, received) = want_each_other(user, other, round, name)
  _ = listed(user, round, "Leftover of {name}")
  admin.send(closing_of(round, "Past swap for {name}"))
  user.send(Server.deliveries.set_sent(given, true))
  user.send(Server.deliveries.set_arrived(received, true))
  _ = user.send(Server.notes.mine(round))
}

// Has each of them list a game and tick the other's, and returns the games' ids.
fn want_each_other(user: TestClient, other: TestClient, round: Str, name: Str) -> (Text, Text) {
  (offered, wanted) = (listed(user, round, "Offer of {name}"), listed(other, round, "Prize"))
  user.send(ticking(offered, wanted))
  other.send(ticking(wanted, offered))
  (offered, wanted)
}
