// Plays generated rounds on the server and on a plain model. The proofs say nothing of a call that
// panics, of the mail, or of what an edit does to earlier ticks, and this covers those too.
import server/scenarios { TestClient, checkpoint, wait }
import ./account { joined }
import ./closing { close_round, moves }
import ./games { listed, retitle, take_out }
import ./main { play }
import ./matching { most_by_trying }
import ./note_mail { lines_mailed_to }
import ./notes
import ./rounds { started_round }
import ./wants { ticking, unticking }

// Games are numbered, and each collector has two.
const names: List<Text> = ["ann", "bo", "cy"]
const game_count = 6

type Number = Int where 0 <= it < game_count
type Step = tick(Number, Number) | untick(Number, Number) | retitle(Number) | take_out(Number)
type Steps = List<Step> where it.size <= 12

data ModelGame { id: Text, owner: Int, title: Text, revision: Int = 1, is_out: Bool = false }

// An edit or a removal strikes a game off every list in `wants`.
data Model { games: List<ModelGame> = [], wants: List<List<Int>> = [] }

fn Model.take_step(edit self, clients: [TestClient], step: Step) {
  match step {
    :tick(number, wanted_number) => {
      (game, wanted) = (@games[number], @games[wanted_number])
      is_allowed = not game.is_out and not wanted.is_out and game.owner != wanted.owner
      reply = clients[game.owner].post_call(ticking(game.id, wanted.id, wanted.revision))
      expect (reply.status() == 200) == is_allowed
      if is_allowed { @wants[number].push(wanted_number) }
    }
    :untick(number, wanted_number) if not @games[number].is_out => {
      clients[@games[number].owner].send(unticking(@games[number].id, @games[wanted_number].id))
      @wants[number].retain(it => it != wanted_number)
    }
    :retitle(number) if not @games[number].is_out => {
      edit game = @games[number]
      retitle(clients[game.owner], game.id, game.title, "{game.title}+")
      game.title.add("+")
      game.revision += 1
      @strike_off(number)
    }
    :take_out(number) if not @games[number].is_out => {
      edit game = @games[number]
      take_out(clients[game.owner], game.id, game.title)
      game.is_out = true
      @strike_off(number)
    }
    else => {}
  }
}

fn Model.strike_off(edit self, number: Int) {
  for edit wanted in @wants { wanted.retain(it => it != number) }
}

// Returns what the notes say is received for each game, which is the game itself if it stays.
fn Model.read_notes(self, clients: [TestClient], round_id: Str) -> List<Int> {
  var receives: List<Int> = List.filled_by(game_count, number => number)
  for client in clients {
    note = client.send(Server.notes.mine(round_id)) else panic("the round has closed")
    for swap in note.swaps {
      receives[@number_of(swap.outgoing.game_id)] = @number_of(swap.incoming.game_id)
    }
  }

  receives
}

fn Model.number_of(self, id: Str) -> Int {
  @games.find_where(game => game.id == id) else panic("that game isn't in the round")
}

fn Model.recipient(self, receives: [Int], number: Int) -> Text {
  names[@games[receives.find(number) else panic("nobody receives that game")].owner]
}

fn Model.mail_to(self, owner: Int, receives: [Int]) -> List<Text> {
  var swaps = List<Text>(), kept = List<Text>()
  for number, game in @games {
    if game.owner != owner or game.is_out { continue }
    if receives[number] == number {
      kept.push("You keep {game.title}.")
    } else {
      received = @games[receives[number]]
      swaps.push("Send {game.title} to {@recipient(receives, number)}.")
      swaps.push("Expect {received.title} from {names[received.owner]}.")
    }
  }

  if swaps.is_empty() { swaps.push("None of your games found a loop this time.") }
  swaps + kept
}

// `first_ticks` has a row of boxes for each game, so that most rounds have loops.
test "a round ends as a plain model says it should" (
  first_ticks: [[Bool; game_count]; game_count],
  steps: Steps,
) with scenarios {
  set_time_limit(5m)
  play(() => {
    (round, clients) = (started_round(), names.map(name => joined(name)))
    var model = Model {}
    for number in 0..game_count {
      (owner, title) = (number % names.size, "Game {number}")
      model.games.push(ModelGame { id: listed(clients[owner], round, title), owner, title })
      model.wants.push([])
    }

    for number, boxes in first_ticks {
      for wanted, is_ticked in boxes {
        if is_ticked { model.take_step(clients, :tick(number, wanted)) }
      }
    }

    for step in steps { model.take_step(clients, step) }
    since = checkpoint()
    close_round(round)

    receives = model.read_notes(clients, round)
    expect Set.of(receives).size == game_count
    var expected_moves = List<Text>()
    for number, game in model.games {
      if receives[number] == number { continue }
      expect model.wants[number].has(receives[number])
      expected_moves.push(
        "{game.title}: {names[game.owner]} to {model.recipient(receives, number)}"
      )
    }

    expect most_by_trying(model.wants, 0, []) == expected_moves.size
    expect moves(clients[0], round).sorted() == expected_moves
    wait(1m)
    for owner, name in names {
      if model.games.any(game => game.owner == owner and not game.is_out) {
        lines = lines_mailed_to(name, since)
        expect lines[1..lines.size - 1] == model.mail_to(owner, receives)
      } else {
        expect since.outgoing_calls("MAIL {name}@example.com").is_empty()
      }
    }
  })
}
