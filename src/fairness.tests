// Plays generated rounds on the server and on a plain model. The proofs say nothing of a call that
// panics, of the mail, or of what an edit does to earlier ticks, and this covers those too.
import calls { Seen }
import server/scenarios { TestClient, checkpoint, wait }
import ./groups { Choice }
import ./helpers {
  close_round, groups_of, joined, lines_mailed_to, listed, moves, retitle, started_round, take_out,
  ticking, ticking_group, unticking,
}
import ./main { play }
import ./notes
import ./wants

// Games are numbered, and each collector has two.
const names: List<Text> = ["ann", "bo", "cy"]
const game_count = 6

type Number = Int where 0 <= it < game_count
type Owner = Int where 0 <= it < 3
type Numbers = List<Number> where it.size <= 3

type Step =
  | tick(Number, Number)
  | untick(Number, Number)
  | retitle(Number)
  | take_out(Number)
  | add_group(Owner, Numbers)
  | in_group(Number, GroupStep)  // The number picks one of the groups that there are.

type GroupStep = tick(Bool, Bool) | put_in(Numbers) | accept(Number) | take_out(Number) | delete
type Steps = List<Step> where it.size <= 20

data ModelGame { id: Text, owner: Int, title: Text, revision: Int = 1, is_out: Bool = false }

// `edited` has those of its games that have been edited since they were chosen.
data ModelGroup {
  id: Int,
  name: Text,
  owner: Int,
  games: Set<Int>,
  edited: Set<Int> = Set(),
  ticked_for: Set<Int>,
}

// `wants` has the single ticks. An edit or a removal strikes a game off every list there.
data Model {
  round_id: Text,
  games: List<ModelGame> = [],
  wants: List<List<Int>> = [],
  groups: List<ModelGroup> = [],
  groups_made: Int = 0,
}

fn Model.take_step(edit self, clients: [TestClient], step: Step) {
  match step {
    :tick(number, wanted_number) => {
      (game, wanted) = (@games[number], @games[wanted_number])
      is_allowed = not game.is_out and @is_free_for(game.owner, wanted_number)
      reply = clients[game.owner].post_call(ticking(game.id, wanted.id, wanted.revision))
      expect (reply.status() == 200) == is_allowed
      if is_allowed { @wants[number].push(wanted_number) }
    }
    :untick(number, wanted_number) if not @games[number].is_out => {
      game = @games[number]
      reply = clients[game.owner].post_call(unticking(game.id, @games[wanted_number].id))
      expect (reply.status() == 200) == (@group_with(game.owner, wanted_number) is none)
      @wants[number].retain(it => it != wanted_number)
    }
    :retitle(number) if not @games[number].is_out => {
      edit game = @games[number]
      retitle(clients[game.owner], game.id, game.title, "{game.title}+")
      game.title.add("+")
      game.revision += 1
      @strike_off(number)
      for edit group in @groups {
        if group.games.has(number) { group.edited.add(number) }
      }
    }
    :take_out(number) if not @games[number].is_out => {
      edit game = @games[number]
      take_out(clients[game.owner], game.id, game.title)
      game.is_out = true
      @strike_off(number)
      for edit group in @groups { group.drop(number) }
    }
    :add_group(owner, numbers) => @add_group(clients[owner], owner, numbers)
    :in_group(pick, group_step) if not @groups.is_empty() => {
      at = pick % @groups.size
      @change_group(clients[@groups[at].owner], at, group_step)
    }
    else => {}
  }
}

fn Model.add_group(edit self, client: TestClient, owner: Int, numbers: [Number]) {
  name: Text = "Group {@groups_made}"
  adding = Server.groups.add(@round_id, name, @choices(numbers))
  if not @may_group(owner, numbers) {
    expect client.send(adding) fails _
    return
  }

  ticked_for = @lists_of(owner).filter(list => numbers.all(it => @wants[list].has(it)))
  games = Set.of(numbers.map(it => Int(it)))
  @groups.push(ModelGroup {
    id: client.send(adding),
    name,
    owner,
    games,
    ticked_for: Set.of(ticked_for),
  })

  @groups_made += 1
  for list in @lists_of(owner) { @wants[list].retain(it => not games.has(it)) }
}

fn Model.change_group(edit self, client: TestClient, at: Int, step: GroupStep) {
  ModelGroup { id, name, owner, games, .. } = copy @groups[at]
  match step {
    :tick(is_second, is_ticked) => {
      list = owner + if is_second { names.size } else { 0 }
      reply = client.post_call(ticking_group(@games[list].id, id, is_ticked))
      expect (reply.status() == 200) == not @games[list].is_out
      if is_ticked {
        @groups[at].ticked_for.add(list)
      } else {
        @groups[at].ticked_for.swap_remove(list)
      }
    }
    :put_in(numbers) => {
      reply = client.post_call(Server.groups.put_in(@round_id, id, @choices(numbers)))
      expect (reply.status() == 200) == @may_group(owner, numbers)
      if not @may_group(owner, numbers) { return }
      for number in numbers {
        @groups[at].games.add(number)
        for list in @lists_of(owner) { @wants[list].retain(it => it != number) }
      }
    }
    :accept(number) => {
      reply = client.post_call(Server.groups.accept(@round_id, id, @choices([number])[0]))
      expect (reply.status() == 200) == games.has(number)
      @groups[at].edited.swap_remove(number)
    }
    :take_out(number) if not @games[number].is_out => {
      reply = client.post_call(Server.groups.take_out(@round_id, id, @games[number].id))
      expect (reply.status() == 200) == games.has(number)
      @groups[at].drop(number)
    }
    :take_out(_) => {}
    :delete => {
      client.send(Server.groups.delete(@round_id, id, Seen.of(name)))
      _ = @groups.remove(at)
    }
  }
}

fn ModelGroup.drop(edit self, number: Int) {
  @games.swap_remove(number)
  @edited.swap_remove(number)
}

fn Model.lists_of(self, owner: Int) -> List<Int> {
  [owner, owner + names.size].filter(number => not @games[number].is_out)
}

fn Model.choices(self, numbers: [Number]) -> List<Choice> {
  numbers.map(it => Choice { game_id: @games[it].id, seen_revision: @games[it].revision })
}

// Returns the position of this owner's group that has a game.
fn Model.group_with(self, owner: Int, number: Int) -> Size? {
  @groups.find_where(group => group.owner == owner and group.games.has(number))
}

fn Model.is_free_for(self, owner: Int, number: Int) -> Bool {
  game = @games[number]
  not game.is_out and game.owner != owner and @group_with(owner, number) is none
}

fn Model.may_group(self, owner: Int, numbers: [Number]) -> Bool {
  not numbers.is_empty() and numbers.all(number => @is_free_for(owner, number))
}

// Whether each of the first games' owners gets a different game, which is their own or one that
// they accept, and no group gives two.
fn Model.allows(self, receives: [Int]) -> Bool {
  var used_groups = Set<Int>()
  for number, received in receives {
    if received == number { continue }
    if @games[number].is_out { return false }
    if @group_with(@games[number].owner, received) is some(at) {
      is_accepted = @groups[at].ticked_for.has(number) and not @groups[at].edited.has(received)
      if not is_accepted or not used_groups.add(at) { return false }
    } else if not @wants[number].has(received) {
      return false
    }
  }

  Set.of(receives).size == receives.size
}

// Tries every way to go on from `receives`. It's none if there's no way.
fn Model.most_by_trying(self, receives: [Int]) -> Int? {
  if not @allows(receives) { return none }
  if receives.size == game_count {
    return List.filled_by(game_count, number => receives[number] != number).count(moves => moves)
  }

  List.filled_by(game_count, next => @most_by_trying(receives + [next])).filter_map(it => it).max()
}

fn Model.check_what_is_shown(self, client: TestClient, owner: Int) {
  own_groups = @groups.filter(group => group.owner == owner)
  shown = groups_of(client, @round_id)
  expect shown.map(group => group.id) == own_groups.map(group => group.id)
  for at, group in own_groups {
    expect @numbers_of(shown[at].wanted) == group.games.difference(group.edited)
    expect @numbers_of(shown[at].outdated) == group.edited
  }

  for list in client.send(Server.wants.mine(@round_id)) {
    number = @number_of(list.game_id)
    expect @numbers_of(list.wanted) == Set.of(@wants[number])
    expect list.group_ids.sorted()
      == own_groups.filter(it => it.ticked_for.has(number)).map(it => it.id)
  }
}

fn Model.numbers_of(self, ids: [Text]) -> Set<Int> { Set.of(ids.map(id => @number_of(id))) }

fn Model.strike_off(edit self, number: Int) {
  for edit wanted in @wants { wanted.retain(it => it != number) }
}

// Returns what the notes say is received for each game, which is the game itself if it stays.
fn Model.read_notes(self, clients: [TestClient], round_id: Str) -> List<Int> {
  var receives: List<Int> = List.filled_by(game_count, number => number)
  for client in clients {
    note = client.send(Server.notes.mine(round_id)) else panic("the round has closed")
    for swap in note.swaps {
      receives[@number_of(swap.outgoing.game_id)] = @number_of(swap.incoming.game_id)
    }
  }

  receives
}

fn Model.number_of(self, id: Str) -> Int {
  @games.find_where(game => game.id == id) else panic("that game isn't in the round")
}

fn Model.recipient(self, receives: [Int], number: Int) -> Text {
  names[@games[receives.find(number) else panic("nobody receives that game")].owner]
}

fn Model.mail_to(self, owner: Int, receives: [Int]) -> List<Text> {
  var swaps = List<Text>(), kept = List<Text>()
  for number, game in @games {
    if game.owner != owner or game.is_out { continue }
    if receives[number] == number {
      kept.push("You keep {game.title}.")
    } else {
      received = @games[receives[number]]
      swaps.push("Send {game.title} to {@recipient(receives, number)}.")
      swaps.push("Expect {received.title} from {names[received.owner]}.")
    }
  }

  if swaps.is_empty() { swaps.push("None of your games found a loop this time.") }
  swaps + kept
}

// `first_ticks` has a row of boxes for each game, so that most rounds have loops. `first_groups`
// has a row for each collector, of the games that they then group and tick on both of their lists.
test "a round ends as a plain model says it should" (
  first_ticks: [[Bool; game_count]; game_count],
  first_groups: [[Bool; game_count]; 3],
  steps: Steps,
) with scenarios {
  set_time_limit(5m)
  play(() => {
    (round, clients) = (started_round(), names.map(name => joined(name)))
    var model = Model { round_id: round }
    for number in 0..game_count {
      (owner, title) = (number % names.size, "Game {number}")
      model.games.push(ModelGame { id: listed(clients[owner], round, title), owner, title })
      model.wants.push([])
    }

    for number, boxes in first_ticks {
      for wanted, is_ticked in boxes {
        if is_ticked { model.take_step(clients, :tick(number, wanted)) }
      }
    }

    for owner, boxes in first_groups {
      all_numbers: List<Number> = [0, 1, 2, 3, 4, 5]
      numbers = all_numbers.filter(it => boxes[it] and model.is_free_for(owner, it))
      if numbers.is_empty() { continue }
      model.add_group(clients[owner], owner, numbers)
      for is_second in [false, true] {
        model.change_group(clients[owner], model.groups.size - 1, :tick(is_second, true))
      }
    }

    for step in steps { model.take_step(clients, step) }
    for owner, client in clients { model.check_what_is_shown(client, owner) }
    since = checkpoint()
    close_round(round)

    receives = model.read_notes(clients, round)
    expect model.allows(receives)
    var expected_moves = List<Text>()
    for number, game in model.games {
      if receives[number] == number { continue }
      expected_moves.push(
        "{game.title}: {names[game.owner]} to {model.recipient(receives, number)}"
      )
    }

    expect model.most_by_trying([]) == expected_moves.size
    expect moves(clients[0], round).sorted() == expected_moves
    wait(1m)
    for owner, name in names {
      if model.games.any(game => game.owner == owner and not game.is_out) {
        lines = lines_mailed_to(name, since)
        expect lines[1..lines.size - 1] == model.mail_to(owner, receives)
        expect lines[0].starts_with("You have {lines.count(it => it.starts_with("Send "))} game")
      } else {
        expect since.outgoing_calls("MAIL {name}@example.com").is_empty()
      }
    }
  })
}
