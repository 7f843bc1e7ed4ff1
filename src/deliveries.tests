import test_tabs { css }
import server/scenarios { becomes_true }
import ./helpers { Club, close_round, club_in_a_loop, signed_in }
import ./main { play }

with scenarios

test "everyone can follow a game from its sender to its recipient" with test_tabs {
  play(() => {
    Club { round, ann, bo, cy, .. } = club_in_a_loop()
    close_round(round)
    (sender, recipient) =
      (ann.open_tab("/rounds/{round}/note"), cy.open_tab("/rounds/{round}/note"))
    sender.click("I've sent Azul")
    expect becomes_true(5s, () => recipient.texts(css(".status")) == ["Not sent yet", "On its way"])
    recipient.click("Azul has arrived")
    recipient.click("I've sent Catan")

    // Ann ticks this by mistake, and takes it back.
    for _ in 0..2 { sender.click("Brass has arrived") }
    overview = bo.open_tab("/rounds/{round}/loops")
    expect overview.texts(css("td .status")) == ["Arrived", "Not sent yet", "On its way"]
    expect overview.texts(css(".stats dd")).last() == "1 of 3"
  })
}

test "only a game's sender marks it as sent, and only its recipient as arrived" {
  play(() => {
    Club { round, ann, bo, cy, azul, .. } = club_in_a_loop()
    (sent, arrived) =
      (Server.deliveries.set_sent(azul, true), Server.deliveries.set_arrived(azul, true))
    expect ann.send(sent) fails e and e.kind is :forbidden
    close_round(round)
    for other in [copy bo, cy, signed_in("admin")] {
      expect other.send(sent) fails e and e.message == "You aren't sending that game to anyone."
    }

    for other in [bo, ann, signed_in("admin")] {
      expect other.send(arrived) fails e and e.message == "That game isn't coming to you."
    }
  })
}
