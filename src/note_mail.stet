// Emails each collector their note when a round closes. A mail can't be taken back, so it leaves
// out addresses, and links to the page for those.
import error
import json { Json }
import smtp
import server/backend { Tx }
import server/jobs
import server/mail
import ../share/copies { count_copies }
import ./mail_line
import ./mail_settings
import ./notes { Note }
import ./sameness { key_of }
import ./state { database, State }

data UnsentNote { owner_id: Text, round_id: Text }

UnsentNote is Json { is_saved = true }

data NoteMails {}

NoteMails is jobs.Queue {
  name = "notes"
  Value = UnsentNote
}

// Call this in the change that closes the round, so that a crash can't lose the mail.
pub fn queue_all(db: State, edit tx: Tx, round_id: Str) {
  for owner_id in db.collectors_in(round_id) {
    NoteMails {}.add(edit tx, round_id, UnsentNote { owner_id, round_id })
  }
}

// Runs until the server stops. A mail that fails is tried again later.
pub fn send_queued() {
  NoteMails {}.run_calls(database, :one_peer, job => send(job.value.owner_id, job.value.round_id))
}

fn send(owner_id: Str, round_id: Str) {
  member = database.members().get(owner_id) else return
  if member.disabled { return }
  address =
    smtp.Address.parse_international(member.name) else fail jobs.give_up(error.other("bad address"))
  round = database.state().rounds.get(round_id) else panic("a closed round is never deleted")
  note = notes.note_for(database.state(), owner_id, round_id)
  link: Href = "{mail_settings.site_url()}/rounds/{round_id}/note"

  // The count comes before anything that was typed, so that a name which reads like an instruction
  // doesn't add up.
  to_send = note.swaps.size.with_noun("game", "games")
  var lines: List<Text> = [
    "You have {to_send} to send, now that {round.details.title} has closed.",
    "",
  ]
  lines.append(instructions(note))
  lines.push("Addresses and loops: {link}")
  mailer = mail_settings.mailer()
  message = smtp.Mail {
    sender: smtp.Mailbox { name: "Trade Loops", address: mailer.sender },
    to: [smtp.Mailbox { name: "", address }],
    subject: "Your trading note",
    text: body(lines),
  }

  with mail.Transport = mailer.relay { jobs.require_sent(mail.try_send("", message)) }
}

// Titles and names could forge an instruction, so each line is squeezed back into one. Begin each
// with the app's own words, since a reader takes its direction from its first letter.
fn body(lines: [Text]) -> Text { lines.map(line => "{mail_line.squeezed(line)}\n").join("") }

fn instructions(note: Note) -> List<Text> {
  own_titles =
    note.swaps.map(swap => key_of(swap.outgoing.game.title)) + note.kept.map(title => key_of(title))
  counts = count_copies(own_titles)
  var lines = List<Text>()
  if note.swaps.is_empty() {
    lines.append(["None of your games found a loop this time.", ""])
  }

  for swap in note.swaps {
    game = swap.outgoing.game
    lines.push("Send {game.title} to {swap.outgoing.recipient}.")
    if counts[key_of(game.title)] > 1 {
      lines.push("Which copy: {game.condition.label}. {game.notes}")
    }

    lines.append(["Expect {swap.incoming.game.title} from {swap.incoming.sender}.", ""])
  }

  for title in note.kept { lines.push("You keep {title}.") }
  if not note.kept.is_empty() { lines.push("") }
  lines
}
