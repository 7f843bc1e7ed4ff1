// What the tests of more than one feature use. `play`, which runs a scene, is in main.tests.
//
// An ExportCall is a call as the page would make it. A client's `send` sends one and returns the
// result, or fails as it would on the page. `post_call` returns the whole reply.
import calls { Edit, ExportCall, Seen }
import test_tabs { BrowserTab }
import unicode
import server/scenarios {
  Checkpoint, Reply, TestClient, anonymous, as_user, becomes_true, checkpoint, last_as_reply,
}
import ../share/details { Condition, GameDetails, RoundDetails }
import ./account
import ./closing
import ./copying { Tally }
import ./games
import ./groups { Choice, Group }
import ./people
import ./profile { Profile }
import ./reset
import ./roles { Role }
import ./rounds
import ./trades
import ./wants { GroupTick, ShownList, Tick }

// Returns the message that a call is refused with.
pub fn refusal<T>(call: fn() -> T fails calls.CallError) -> Text {
  _ = call() catch e { return "{e.message}" }
  "not refused"
}

// ## People

pub fn joined(name: Str) -> TestClient {
  since = checkpoint()
  _ = post_join(name, none)
  as_user(name).with_login(post_join(name, mailed_code(name, since)))
}

pub fn post_join(name: Str, code: Text?) -> Reply {
  anonymous().post_call(Server.account.join(name, "{name}@example.com", "a-password", code))
}

// The settings in `play` add an admin, who is `signed_in("admin")`.
pub fn signed_in(name: Str) -> TestClient {
  signing_in = Server.account.sign_in("{name}@example.com", "a-password")
  as_user(name).with_login(anonymous().post_call(signing_in))
}

// Returns someone whom the admin has invited, and their account's id.
pub fn invited(name: Str, role: Role = :collector) -> (TestClient, Text) {
  (admin, since) = (signed_in("admin"), checkpoint())
  admin.send(Server.people.invite(name, "{name}@example.com", role))
  anonymous().send(Server.reset.set_password(mailed_code(name, since), "a-password"))
  (signed_in(name), id_of(admin, name))
}

pub fn id_of(staff: TestClient, name: Str) -> Text {
  everyone = staff.send(Server.people.list())
  copy (everyone.first_where(it => it.email == "{name}@example.com") else panic("not listed")).id
}

pub fn disabling(name: Str, is_disabled: Bool = true) -> ExportCall<()> {
  Server.people.set_disabled(id_of(signed_in("admin"), name), is_disabled)
}

pub fn giving_address(name: Str, address: Str) -> ExportCall<Profile> {
  Server.profile.update(Edit.of(Profile { name, address: "" }, Profile { name, address }))
}

pub fn renaming(from: Str, to: Str) -> ExportCall<Profile> {
  Server.profile.update(
    Edit.of(Profile { name: from, address: "" }, Profile { name: to, address: "" })
  )
}

pub const name_is_taken = "Someone already has that name. Add an initial, or choose another."

pub fn join_by_form(tab: BrowserTab, name: Str) {
  tab.click("Create an account")
  tab.type("Email", "{name.lower_ascii()}@example.com")
  tab.type("Name", name)
  tab.type("Password", "a-password")
  since = checkpoint()
  tab.click("Join")
  tab.type("Code", mailed_code(name, since))
  tab.click("Join")
}

pub fn sign_in_by_form(tab: BrowserTab, name: Str, password: Str) {
  tab.type("Email", "{name}@example.com")
  tab.type("Password", password)
  tab.click("Sign in")
}

// ## Mail

// Returns the code in the newest mail to them, which starts with that or with a link that ends in
// it.
pub fn mailed_code(name: Str, since: Checkpoint) -> Text {
  to_them: Text = "MAIL {name.lower_ascii()}@example.com"
  expect becomes_true(20s, () => not since.outgoing_calls(to_them).is_empty())
  line = copy last_as_reply(since.outgoing_calls(to_them)).body.lines()[0]
  Text(line.cut('#').1 else line)
}

// A mail reader may start a new line at any of these (Unicode's annex 14).
pub const line_breaks: List<Char> = ['\n', '\u{b}', '\u{c}', '\r', '\u{85}', '\u{2028}', '\u{2029}']

pub fn lines_mailed_to(name: Str, since: Checkpoint) -> List<Text> {
  to_them: Text = "MAIL {name}@example.com"
  expect becomes_true(15m, () => not since.outgoing_calls(to_them).is_empty())
  body = copy last_as_reply(since.outgoing_calls(to_them)).body
  lines = unicode.split_where(body, letter => line_breaks.has(letter))
  lines.filter(line => not line.is_blank()).map(line => Text(line))
}

// ## Rounds and games

// Has the admin start a round, and returns its id.
pub fn started_round(title: Str = "Spring swap") -> Text {
  signed_in("admin").send(Server.rounds.start(RoundDetails { title }))
}

pub fn closing_of(round_id: Str, title: Str = "Spring swap") -> ExportCall<()> {
  Server.closing.close(round_id, Seen.of(RoundDetails { title }))
}

pub fn close_round(round_id: Str) { signed_in("admin").send(closing_of(round_id)) }

pub fn moves(user: TestClient, round_id: Str) -> List<Text> {
  user.send(Server.trades.outcome(round_id)).loops.flat_map(parcels => {
    parcels.map(it => "{it.game.title}: {it.sender} to {it.recipient}")
  })
}

// Lists a game, and returns its id.
pub fn listed(
  owner: TestClient,
  round_id: Str,
  title: Str,
  condition: Condition = :good,
  notes: Str = "",
) -> Text {
  owner.send(Server.games.add(round_id, GameDetails { title, condition, notes }))
}

pub fn retitle(owner: TestClient, id: Str, from: Str, to: Str) {
  change = Edit.of(GameDetails { title: from }, GameDetails { title: to })
  _ = owner.send(Server.games.update(id, change))
}

pub fn take_out(user: TestClient, id: Str, title: Str) {
  user.send(Server.games.remove(id, Seen.of(GameDetails { title })))
}

// ## Want lists and groups

pub fn ticking(offered_id: Str, wanted_id: Str, revision: Int = 1) -> ExportCall<()> {
  Server.wants.set(Tick { offered_id, wanted_id }, revision, true)
}

pub fn unticking(offered_id: Str, wanted_id: Str) -> ExportCall<()> {
  Server.wants.set(Tick { offered_id, wanted_id }, 1, false)
}

pub fn ticking_group(offered_id: Str, group_id: Int, is_ticked: Bool = true) -> ExportCall<()> {
  Server.wants.set_group(GroupTick { offered_id, group_id }, is_ticked)
}

pub fn first_list(owner: TestClient, round_id: Str) -> ShownList {
  copy owner.send(Server.wants.mine(round_id))[0]
}

pub fn copying_list(from_id: Str, to_id: Str) -> ExportCall<Tally> {
  Server.copying.copy_ticks(from_id, to_id)
}

pub fn choice(game_id: Str, revision: Int = 1) -> Choice {
  Choice { game_id, seen_revision: revision }
}

pub fn grouping(round_id: Str, name: Str, game_ids: [Str]) -> ExportCall<Int> {
  Server.groups.add(round_id, name, game_ids.map(id => choice(id)))
}

pub fn groups_of(owner: TestClient, round_id: Str) -> List<Group> {
  owner.send(Server.groups.mine(round_id))
}

// Every change that can be made to a group called Dune, which holds one game and not the other.
pub fn changes_to(owner: TestClient, round: Str, id: Int, held: Str, other: Str) -> List<Text> {
  [
    refusal(() => owner.send(Server.groups.rename(round, id, Edit.of("Dune", "Arrakis")))),
    refusal(() => owner.send(Server.groups.put_in(round, id, [choice(other)]))),
    refusal(() => owner.send(Server.groups.accept(round, id, choice(held)))),
    refusal(() => owner.send(Server.groups.take_out(round, id, held))),
    refusal(() => owner.send(Server.groups.delete(round, id, Seen.of("Dune")))),
  ]
}

// ## Small rounds to start from

// A round in which Ann has listed Azul, Bo has listed Brass, and Cy has listed Catan.
pub data Club {
  round: Text,
  ann: TestClient,
  bo: TestClient,
  cy: TestClient,
  azul: Text,
  brass: Text,
  catan: Text,
}

pub fn new_club() -> Club {
  (round, ann, bo, cy) = (started_round(), joined("ann"), joined("bo"), joined("cy"))
  azul = listed(ann, round, "Azul")
  brass = listed(bo, round, "Brass")
  catan = listed(cy, round, "Catan")
  Club { round, ann, bo, cy, azul, brass, catan }
}

// Ann wants Bo's game, Bo wants Cy's, and Cy wants Ann's.
pub fn club_in_a_loop() -> Club {
  club = new_club()
  club.ann.send(ticking(club.azul, club.brass))
  club.bo.send(ticking(club.brass, club.catan))
  club.cy.send(ticking(club.catan, club.azul))
  club
}

// Ann's group had Bo's Dune and Cy's Hive. Since then Bo has edited his notes, Cy has taken Hive
// out and Di has listed Dune. Bo and Di would each give theirs for Azul.
pub data Changed { round: Text, ann: TestClient, id: Int, bos: Text, dis: Text }

pub fn changed_games() -> Changed {
  (round, ann, bo, cy, di) =
    (started_round(), joined("ann"), joined("bo"), joined("cy"), joined("di"))
  (azul, bos, hive) =
    (listed(ann, round, "Azul"), listed(bo, round, "Dune"), listed(cy, round, "Hive"))
  id = ann.send(grouping(round, "Either", [bos, hive]))
  ann.send(ticking_group(azul, id))
  bo.send(ticking(bos, azul))
  cy.send(ticking(hive, azul))

  details = GameDetails { title: "Dune" }
  _ = bo.send(Server.games.update(bos, Edit.of(details, GameDetails {
    ..details,
    notes: "No lid",
  })))

  take_out(cy, hive, "Hive")
  dis = listed(di, round, "Dune")
  di.send(ticking(dis, azul))
  Changed { round, ann, id, bos, dis }
}

// ## For generated cases

// Two of these are the same title. `is_go` lets a model tell that without the code's own keys.
pub table Spelling | title: Str | is_go: Bool {
  go               | "Go"       | true
  loud_go          | " GÓ "     | true
  azul             | "Azul"     | false
}
