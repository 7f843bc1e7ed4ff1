import calls { ExportCall }
import test_tabs { css }
import server/scenarios { becomes_true }
import ./deliveries
import ./helpers { Club, close_round, club_in_a_loop, giving_address }
import ./main { play }
import ./notes

test "a sender sees their recipient's address, until the game arrives" with scenarios, test_tabs {
  play(() => {
    Club { round, ann, bo, cy, azul, .. } = club_in_a_loop()
    _ = bo.send(giving_address("bo", "2 Birch Road"))
    close_round(round)
    (sender, recipient) =
      (ann.open_tab("/rounds/{round}/note"), cy.open_tab("/rounds/{round}/note"))
    expect sender.has_text(css(".address"), "cy hasn't given an address yet.")

    recipient.click("Add your address")
    recipient.type("Name", "Cyril")
    recipient.type("Where to send your games", "3 Cedar Lane")
    recipient.click("Save")
    expect becomes_true(5s, () => sender.texts(css(".address")) == ["3 Cedar Lane"])
    expect sender.is_visible("Send to Cyril")
    recipient.back()
    expect not recipient.is_visible("Add your address")

    cy.send(Server.deliveries.set_arrived(azul, true))
    expect not ann.post_call(Server.notes.mine(round)).contains("Cedar")
    expect becomes_true(5s, () => sender.count(css(".address")) == 0)
  })
}
