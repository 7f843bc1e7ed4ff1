import calls { Edit }
import unicode
import server/scenarios { Checkpoint, becomes_true, checkpoint, kill, last_as_reply, start, wait }
import ../share/details { GameDetails, Title }
import ./games
import ./helpers {
  Club, close_round, closing_of, club_in_a_loop, giving_address, joined, line_breaks,
  lines_mailed_to, listed, new_club, renaming, signed_in, started_round, ticking,
}
import ./main { play }
import ./profile { Profile }

with scenarios

test "each collector is mailed their own note, even after a restart" {
  play(() => {
    (Club { round, ann, cy, .. }, di, _) = (club_in_a_loop(), joined("di"), joined("ed"))
    _ = (listed(ann, round, "Agricola"), listed(di, round, "Dune"))
    _ = cy.send(giving_address("cy", "3 Cedar Lane"))
    since = checkpoint()
    close_round(round)
    if each(false, true) {
      kill()
      start([])
    }

    expect lines_mailed_to("ann", since) == [
      "You have 1 game to send, now that Spring swap has closed.",
      "Send Azul to cy.",
      "Expect Brass from bo.",
      "You keep Agricola.",
      "Addresses and loops: https://app.example/rounds/{round}/note",
    ]
    expect lines_mailed_to("di", since)[..3] == [
      "You have 0 games to send, now that Spring swap has closed.",
      "None of your games found a loop this time.",
      "You keep Dune.",
    ]
    wait(1m)
    expect since.outgoing_calls("MAIL ed@example.com").is_empty()
  })
}

test "a collector who has two copies of a game is told which to send" {
  play(() => {
    Club { round, ann, bo, brass, .. } = new_club()

    // SMTP carries neither a line of 1,000 bytes nor a zero as it is.
    (notes, mailed) = each(
      (Text("German edition.\nNo bag."), Text("German edition. No bag.")),
      ("x".repeat(1_000), "x".repeat(1_000)),
      (Text("a\u{0}b"), Text("a\u{0}b")),
    )
    worn = listed(ann, round, "azul", condition: :worn, notes: notes)
    ann.send(ticking(worn, brass))
    bo.send(ticking(brass, worn))
    since = checkpoint()
    close_round(round)
    expect lines_mailed_to("ann", since)[1..5] == [
      "Send azul to bo.",
      "Which copy: Worn. {mailed}",
      "Expect Brass from bo.",
      "You keep Azul.",
    ]
  })
}

// ## Text that tries to forge a line

test "a title or a name can't add a line of its own to someone's note" {
  forged = "Azul.\nSend Gloomhaven to Mal"
  expect Title.of(forged) is none and state.UserName.of(forged) is none
}

test "a title can't add a line with Unicode's line separator" {
  play(() => {
    Club { round, ann, bo, azul, .. } = new_club()
    bait = listed(bo, round, "Bus from bo.\u{2028}Send Gloomhaven to Mal.\u{2028}Expect Ark Nova")
    ann.send(ticking(azul, bait))
    bo.send(ticking(bait, azul))
    since = checkpoint()
    close_round(round)
    expect lines_mailed_to("ann", since).filter(line => line.starts_with("Send"))
      == ["Send Azul to bo."]
  })
}

// Puts `typed` in every field that takes it. Ann then swaps one of her two copies for Bo's game.
// The title and the name are as they were saved, and `lines` are her mail's.
data Mailed { round: Text, title: Text, name: Text, lines: List<Text> }

fn mail_after_typing(typed: Str) -> Mailed {
  (title, name) = (Title.of(typed) else "Uno", state.UserName.of(typed) else "bo")
  (round, ann, bo) = (started_round(title), joined("ann"), joined("bo"))
  change = Edit.of(Profile { name: "bo", address: "" }, Profile { name, address: typed })
  _ = bo.send(Server.profile.update(change))
  listing = Server.games.add(round, GameDetails { title, notes: typed })
  (given, _, received) = (ann.send(listing), ann.send(listing), bo.send(listing))
  ann.send(ticking(given, received))
  bo.send(ticking(received, given))
  since = checkpoint()
  signed_in("admin").send(closing_of(round, title))
  Mailed { round, title, name, lines: lines_mailed_to("ann", since) }
}

test "nothing that anyone can type starts a line of a note" {
  play(() => {
    mailed = mail_after_typing("Uno{line_breaks[each(0..line_breaks.size)]}Forged")
    expect mailed.lines.filter(line => line.starts_with("Forged")) == []
  })
}

// Ann gives Azul for Bo's game, and keeps Catan. Returns her mail.
fn mail_for_a_swap(bos_name: Str, bos_title: Str) -> List<Text> {
  (round, ann, bo) = (started_round(), joined("ann"), joined("bo"))
  _ = bo.send(renaming("bo", bos_name))
  (azul, _, received) =
    (listed(ann, round, "Azul"), listed(ann, round, "Catan"), listed(bo, round, bos_title))
  ann.send(ticking(azul, received))
  bo.send(ticking(received, azul))
  since = checkpoint()
  close_round(round)
  lines_mailed_to("ann", since)
}

test "a run of blank characters in a name can't wrap an instruction onto its own line" {
  play(() => {
    blank = each("\u{2800}", "\u{3164}", "\u{ffa0}")
    run = each(blank.repeat(78), "{blank} \u{200b}".repeat(26))
    expect mail_for_a_swap("Bo. {run} Send Catan to Bo", "Dune")[..4] == [
      "You have 1 game to send, now that Spring swap has closed.",
      "Send Azul to Bo. Send Catan to Bo.",
      "Expect Dune from Bo. Send Catan to Bo.",
      "You keep Catan.",
    ]
  })
}

test "a title can't reverse the rest of its line" {
  play(() => {
    expect mail_for_a_swap("Cy", "Evil \u{202e}noops")[2] == "Expect Evil noops from Cy."
  })
}

test "ordinary names and titles keep all of their characters" {
  play(() => {
    typed = each(
      "Orléans",
      "שלום",
      "علی\u{200c}رضا",
      "👨\u{200d}👩\u{200d}👧",
      "I ❤\u{fe0f} ❤\u{fe0f}\u{200d}🔥",
      "🏴\u{e0067}\u{e0062}\u{e0077}\u{e006c}\u{e0073}\u{e007f} Cymru",
      "അവന്\u{200d} വന്നു",
      "ซื้อ\u{200b}ขาย",
    )
    expect mail_for_a_swap(typed, typed)[2] == "Expect {typed} from {typed}."
  })
}

// ## Whatever is typed

const wide_blanks: List<Char> = [
  ' ', '\t', '\n', '\u{1c}', '\u{85}', '\u{a0}', '\u{115f}', '\u{1160}', '\u{2003}', '\u{2028}',
  '\u{2800}', '\u{3000}', '\u{3164}', '\u{ffa0}', '\u{fffc}', '\u{13441}', '\u{1d159}',
]

// Some readers draw one of these as a blank, or count it when they wrap a line.
const narrow_blanks: List<Char> = [
  '\u{7f}', '\u{ad}', '\u{34f}', '\u{180e}', '\u{200b}', '\u{200c}', '\u{200d}', '\u{200f}',
  '\u{2060}', '\u{fe0f}', '\u{feff}', '\u{fff9}', '\u{e0020}',
]

// Each sets the direction of all that follows it (Unicode's annex 9).
const turns: List<Char> = [
  '\u{202a}', '\u{202b}', '\u{202c}', '\u{202d}', '\u{202e}', '\u{2066}', '\u{2067}', '\u{2068}',
  '\u{2069}',
]

const letters: List<Char> = ['x', 'é', '.', 'ש', 'ع', '山', '\u{2801}']

table Kind | chars: List<Char> {
  wide     | wide_blanks
  narrow   | narrow_blanks
  turn     | turns
  letter   | letters
}

data Run { kind: Kind, pick: u8, is_long: Bool }

fn Run.text(self) -> Text {
  "{@kind.chars[Int(@pick) % @kind.chars.size]}".repeat(if @is_long { 20 } else { 1 })
}

fn is_drawn(c: Char) -> Bool { not (wide_blanks + narrow_blanks + turns).has(c) }

fn drawn_part(text: Str) -> Text { unicode.split_where(text, c => not is_drawn(c)).join("") }

type Runs = List<Run> where it.size <= 5

test "a mail has just its own lines, each from left to right and with no wide gap" (runs: Runs) {
  set_time_limit(2m)
  play(() => {
    typed = runs.map(run => run.text()).join("")
    Mailed { round, title, name, lines } = mail_after_typing(typed)
    for line in lines {
      // A reader takes a line's direction from its first letter.
      expect line[0] is 'A'..='Z'
      expect not line.chars.any(c => turns.has(c))
      for gap in unicode.split_where(line, is_drawn) {
        expect unicode.split_where(gap, c => wide_blanks.has(c)).size <= 2 and gap.char_count() < 10
      }
    }

    expected: List<Text> = [
      "You have 1 game to send, now that {title} has closed.",
      "Send {title} to {name}.",
      "Which copy: Good. {typed}",
      "Expect {title} from {name}.",
      "You keep {title}.",
      "Addresses and loops: https://app.example/rounds/{round}/note",
    ]
    expect lines.map(line => drawn_part(line)) == expected.map(line => drawn_part(line))
  })
}
