import test_tabs { css }
import server/scenarios { becomes_true }
import ./account { joined }
import ./closing { close_round, club_in_a_loop }
import ./games { listed }
import ./main { play }
import ./wants { Club, new_club }

with scenarios, test_tabs

test "a note says what to send to whom, what to expect, and what's kept" {
  play(() => {
    Club { round, ann, bo, .. } = club_in_a_loop()
    _ = listed(ann, round, "Agricola")
    tab = ann.open_tab("/rounds/{round}/note")
    expect tab.is_visible("No note yet")
    close_round(round)
    expect becomes_true(5s, () => tab.is_visible("You made 1 trade"))

    lines = css(".direction, .swap h3")
    expect tab.texts(lines) == ["Send to cy", "Azul", "Expect from bo", "Brass"]
    expect tab.texts(css(".kept")) == ["You keep Agricola."]

    other = bo.open_tab("/")
    other.click("Spring swap")
    expect other.texts(lines) == ["Send to ann", "Brass", "Expect from cy", "Catan"]
    expect other.count(css(".kept")) == 0
  })
}

test "someone who doesn't trade is told why" {
  play(() => {
    Club { round, ann, .. } = new_club()
    close_round(round)
    expect ann.open_tab("/rounds/{round}/note")
      .is_visible("None of your games found a loop this time.")
    expect joined("di")
      .open_tab("/rounds/{round}/note")
      .is_visible("You had no games in this round.")
  })
}
