import test_tabs { css, open_tab }
import server/scenarios { anonymous, checkpoint, wait }
import ./helpers {
  Club, close_round, invited, join_by_form, joined, listed, moves, new_club, signed_in,
  started_round, ticking,
}
import ./main { play }

with scenarios

test "an organizer starts rounds, and a newcomer sees the newest first" with test_tabs {
  play(() => {
    office = signed_in("admin").open_tab("/")
    expect office.is_visible("No rounds yet")
    for title in ["Spring swap", "Summer swap"] {
      office.visit("/")
      office.click("Start a round")
      office.type("Title", title)
      office.click("Start the round")
    }

    tab = open_tab("/", browser: "phone")
    join_by_form(tab, "ann")
    expect tab.texts(css(".round-card h3")) == ["Summer swap", "Spring swap"]
    expect not tab.is_visible("Start a round")
  })
}

test "a round can't be planned to close on a day that has passed" with test_tabs {
  play(() => {
    tab = signed_in("admin").open_tab("/")
    tab.click("Start a round")
    tab.type("Title", "Spring swap")
    tab.type("Planned closing day", "2027-02-27")
    tab.click("Start the round")
    expect tab.is_visible("That day has already passed.") and tab.value("Title") == "Spring swap"
  })
}

test "only an organizer can start a round, and a visitor sees none" {
  play(() => {
    starting = Server.rounds.start(RoundDetails { title: "Spring swap" })
    expect joined("ann").send(starting) fails e and e.kind is :forbidden
    expect anonymous().send(Server.rounds.list()) fails e and e.kind is :signed_out
  })
}

test "a round stays open past its planned day, and says so" with test_tabs {
  play(() => {
    admin = signed_in("admin")
    details = RoundDetails { title: "Spring swap", closes_on: time.Date.parse("2027-03-01") }
    tab = admin.open_tab("/rounds/{admin.send(Server.rounds.start(details))}")
    expect tab.is_visible("Open, due to close Mar 1, 2027")
    tab.close()
    wait(24h)
    expect admin.open_tab("/").is_visible("Still open, but was due to close Mar 1, 2027")
  })
}

test "an organizer edits a round whose day has passed, and then deletes it" with test_tabs {
  play(() => {
    admin = signed_in("admin")
    details = RoundDetails { title: "Spring swap", closes_on: time.Date.parse("2027-03-01") }
    id = admin.send(Server.rounds.start(details))
    wait(48h)
    tab = admin.open_tab("/rounds/{id}")
    tab.click("Edit round")
    tab.type("Notes for collectors", "Last call!")
    tab.click("Save")
    expect tab.texts(css(".round-notes")) == ["Last call!"]
    tab.click("Delete round")
    tab.click("Delete")
    expect tab.is_visible("No rounds yet")
  })
}

test "a round can't be deleted once someone has listed a game" {
  play(() => {
    id = started_round()
    _ = listed(joined("ann"), id, "Azul")
    deleting = Server.rounds.delete(id, Seen.of(RoundDetails { title: "Spring swap" }))
    expect signed_in("admin").send(deleting) fails e and e.message.contains("has listed a game")
  })
}

test "a closed round can be edited, which changes no trade and sends no mail, but not deleted"
    with test_tabs {
  play(() => {
    (Club { round, ann, bo, azul, brass, .. }, (olga, _)) =
      (new_club(), invited("olga", :organizer))
    ann.send(ticking(azul, brass))
    bo.send(ticking(brass, azul))
    close_round(round)
    wait(1m)
    (closed_at, since) = (ann.send(Server.rounds.one(round)).closed_at, checkpoint())
    edited = RoundDetails { title: "March swap", notes: "Hand over on Friday." }
    change = Edit.of(RoundDetails { title: "Spring swap" }, edited)
    _ = olga.send(Server.rounds.update(round, change))
    wait(15m)
    shown = ann.send(Server.rounds.one(round))
    expect shown.details == edited and shown.closed_at is not none and shown.closed_at == closed_at
    expect moves(ann, round) == ["Azul: ann to bo", "Brass: bo to ann"]
    expect since.outgoing_calls("MAIL").is_empty()

    summer = started_round("Summer swap")
    _ = listed(ann, summer, "Agricola")
    tab = ann.open_tab("/rounds/{summer}/mine")
    tab.click("Copy ticks from…")
    expect tab.texts(css(".source :is(strong, small)"))
      == ["Azul", "March swap, closed Mar 1, 2027"]
    expect olga.send(Server.rounds.delete(round, Seen.of(edited))) fails e
      and e.message == "This round has closed, so its games and want lists can't change."
  })
}
