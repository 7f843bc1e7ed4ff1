import test_tabs { BrowserTab, css }
import server/scenarios { becomes_true, checkpoint, wait }
import ../share/details { Condition, GameDetails }
import ./deliveries
import ./games
import ./helpers {
  Club, close_round, club_in_a_loop, disabling, joined, lines_mailed_to, listed, moves, new_club,
  renaming, signed_in, started_round, ticking,
}
import ./main { play }

with scenarios, test_tabs

test "a note says what to send to whom, what to expect, and what's kept" {
  play(() => {
    Club { round, ann, bo, .. } = club_in_a_loop()
    _ = listed(ann, round, "Agricola")
    tab = ann.open_tab("/rounds/{round}/note")
    expect tab.is_visible("No note yet")
    close_round(round)
    expect becomes_true(5s, () => tab.is_visible("You made 1 trade"))

    lines = css(".direction, .swap h3")
    expect tab.texts(lines) == ["Send to cy", "Azul", "Expect from bo", "Brass"]
    expect tab.texts(css(".kept")) == ["You keep Agricola."]

    other = bo.open_tab("/")
    other.click("Spring swap")
    expect other.texts(lines) == ["Send to ann", "Brass", "Expect from cy", "Catan"]
    expect other.count(css(".kept")) == 0
  })
}

test "someone who doesn't trade is told why" {
  play(() => {
    Club { round, ann, .. } = new_club()
    close_round(round)
    expect ann.open_tab("/rounds/{round}/note")
      .is_visible("None of your games found a loop this time.")
    expect joined("di")
      .open_tab("/rounds/{round}/note")
      .is_visible("You had no games in this round.")
  })
}

// Both copies go to Bo, for games that are alike, so only their own details can tell them apart.
test "two copies read the same only if they are, wherever their owner offers or sends one" {
  play(() => {
    first = GameDetails { title: "Azul" }
    condition = Condition.all[each(0..Condition.all.size)]
    second = GameDetails { ..first, condition, notes: each("", "German edition") }
    (round, ann, bo) = (started_round(), joined("ann"), joined("bo"))
    for details in [copy first, copy second] {
      (azul, brass) = (ann.send(Server.games.add(round, details)), listed(bo, round, "Brass"))
      ann.send(ticking(azul, brass))
      bo.send(ticking(brass, azul))
    }

    _ = listed(bo, round, "Bus")
    tab = ann.open_tab("/rounds/{round}")
    tab.click("Open Bus")
    offers = tab.texts(css("dialog .tick-row"))

    since = checkpoint()
    close_round(round)
    cards = ann.open_tab("/rounds/{round}/note").texts(css(".swap"))
    lines = lines_mailed_to("ann", since)
    instructions = lines[1..lines.size - 1].join("")
    mailed = instructions.split_text("Send ").list()[1..].map(it => Text(it))
    for shown in [offers, cards, mailed] {
      expect shown.size == 2 and (shown[0] == shown[1]) == (first == second)
    }
  })
}

test "on a phone, a note shows all of the longest titles and names" {
  set_time_limit(2m)
  play(() => {
    (round, ann, bo, title) = (started_round(), joined("ann"), joined("bo"), "W".repeat(100))
    _ = bo.send(renaming("bo", "M".repeat(100)))
    (given, received) = (listed(ann, round, title), listed(bo, round, title))
    _ = listed(ann, round, title)
    ann.send(ticking(given, received))
    bo.send(ticking(received, given))
    close_round(round)
    signed_in("admin").send(disabling("bo"))

    tab = ann.open_tab("/rounds/{round}/note")
    tab.resize(390, 800)
    expect tab.texts(css(".checkoff label, .kept"))
      == ["I've sent {title}", "{title} has arrived", "You keep {title}."]
    for part in [
      "html", ".swap", ".swap .alert", ".direction", ".swap h3", ".address", ".checkoff label",
      ".kept",
    ] {
      expect not tab.overflows_horizontally(css(part))
    }
  })
}

// ## Disabled collectors

fn warnings(tab: BrowserTab) -> List<Text> {
  tab.texts(css(".swap .alert, .direction:has(.badge)"))
}

test "a note warns of a disabled collector, until the game arrives or they're enabled" {
  play(() => {
    (Club { round, ann, bo, .. }, admin) = (club_in_a_loop(), signed_in("admin"))
    close_round(round)
    (anns, bos) = (ann.open_tab("/rounds/{round}/note"), bo.open_tab("/rounds/{round}/note"))
    expect warnings(anns) == [] and warnings(bos) == []
    admin.send(disabling("cy"))
    wait(5s)
    for_ann: List<Text> = ["Ask an organizer before you send Azul.", "Send to cy Account disabled"]
    expect warnings(anns) == for_ann
    expect warnings(bos)
      == ["Ask an organizer before you send Brass.", "Expect from cy Account disabled"]

    bos.click("Catan has arrived")
    expect warnings(bos) == []
    wait(5s)
    expect warnings(anns) == for_ann
    admin.send(disabling("cy", is_disabled: false))
    expect becomes_true(5s, () => warnings(anns).is_empty())
  })
}

test "a collector who is disabled at closing keeps their game, and is never mailed" {
  play(() => {
    (round, ann, bo, admin) = (started_round(), joined("ann"), joined("bo"), signed_in("admin"))
    (azul, brass) = (listed(ann, round, "Azul"), listed(bo, round, "Brass"))
    bo.send(ticking(brass, azul))
    admin.send(disabling("bo"))
    ann.send(ticking(azul, brass))
    since = checkpoint()
    close_round(round)
    expect moves(ann, round).is_empty() and lines_mailed_to("ann", since).has("You keep Azul.")
    anns = ann.open_tab("/rounds/{round}/note")
    expect anns.texts(css(".kept")) == ["You keep Azul."]
      and anns.count(css(".alert, .danger")) == 0

    wait(1m)
    admin.send(disabling("bo", is_disabled: false))
    bos = signed_in("bo").open_tab("/rounds/{round}/note")
    expect bos.texts(css(".kept")) == ["You keep Brass."]
    bos.visit("/rounds/{started_round("Summer swap")}/mine")
    bos.click("List one again")
    expect bos.texts(css("[role=menuitem]")) == ["Brass"]
    wait(15m)
    expect since.outgoing_calls("MAIL").size == 1
  })
}

test "in a direct swap, a disabled collector is marked on each side until that game arrives" {
  play(() => {
    Club { round, ann, bo, azul, brass, .. } = new_club()
    ann.send(ticking(azul, brass))
    bo.send(ticking(brass, azul))
    close_round(round)
    signed_in("admin").send(disabling("bo"))
    (tab, marked) = (ann.open_tab("/rounds/{round}/note"), css(".direction:has(.badge)"))
    both: List<Text> = ["Send to bo Account disabled", "Expect from bo Account disabled"]
    expect tab.texts(marked) == both
    tab.click("Brass has arrived")
    expect tab.texts(marked) == ["Send to bo Account disabled"]
    tab.click("Brass has arrived")
    expect tab.texts(marked) == both
  })
}

test "a note warns of just the games that a disabled collector has still to send or receive" {
  set_time_limit(2m)
  play(() => {
    (Club { round, ann, cy, azul, brass, .. }, admin) = (club_in_a_loop(), signed_in("admin"))
    close_round(round)
    (is_sent, azul_arrived, brass_arrived) =
      (each(false, true), each(false, true), each(false, true))
    ann.send(Server.deliveries.set_sent(azul, is_sent))
    cy.send(Server.deliveries.set_arrived(azul, azul_arrived))
    ann.send(Server.deliveries.set_arrived(brass, brass_arrived))

    for (cy_is_disabled, bo_is_disabled) in [
      (true, false), (false, true), (true, true), (false, false),
    ] {
      admin.send(disabling("cy", cy_is_disabled))
      admin.send(disabling("bo", bo_is_disabled))
      var expected = List<Text>()
      if cy_is_disabled and not azul_arrived { expected.push("Send to cy Account disabled") }
      if bo_is_disabled and not brass_arrived { expected.push("Expect from bo Account disabled") }
      if not expected.is_empty() and not is_sent and not azul_arrived {
        expected.insert(0, "Ask an organizer before you send Azul.")
      }

      expect warnings(ann.open_tab("/rounds/{round}/note")) == expected
    }
  })
}
