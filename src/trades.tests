import test_tabs { BrowserTab, css }
import server/scenarios
import ./helpers { Club, close_round, club_in_a_loop, joined, listed, new_club, ticking }
import ./main { play }

with scenarios, test_tabs

test "the figures, the diagrams and the table all show the trades" {
  play(() => {
    // Beside the loop of three, Ann and Bo swap directly. Cy has a game left, and Di trades
    // nothing.
    Club { round, ann, bo, cy, .. } = club_in_a_loop()
    (agricola, bus) = (listed(ann, round, "Agricola"), listed(bo, round, "Bus"))
    _ = (listed(cy, round, "Chess"), listed(joined("di"), round, "Dune"))
    ann.send(ticking(agricola, bus))
    bo.send(ticking(bus, agricola))
    close_round(round)

    tab = bo.open_tab("/rounds/{round}")
    tab.click("Loops")
    expect tab.texts(css(".stats dd")) == ["5 of 7", "3 of 4", "2", "0 of 5"]
    expect tab.texts(css("figcaption")) == ["Loop 1 · 3 games", "Loop 2 · 2 games"]
    expect tab.texts(css(".stop .who")) == ["ann", "cy", "You", "ann", "You"]
    expect tab.texts(css(".stop .what")) == ["Azul", "Catan", "Brass", "Agricola", "Bus"]
    expect tab.texts(css(".stop.mine .what")) == ["Brass", "Bus"]
    expect tab.texts(css("tbody td:nth-child(1)")) == ["Agricola", "Azul", "Brass", "Bus", "Catan"]
    expect tab.texts(css("tbody td:nth-child(2)")) == ["ann", "ann", "bo", "bo", "cy"]
    expect tab.texts(css("tbody td:nth-child(3)")) == ["bo", "cy", "ann", "ann", "bo"]
  })
}

test "an arrow is drawn from a game's sender toward its recipient" {
  play(() => {
    Club { round, ann, .. } = club_in_a_loop()
    close_round(round)
    tab = ann.open_tab("/rounds/{round}/loops")

    // On a circle of radius 84, Ann is at two o'clock and Cy at six, so her arrow is at four.
    expect rounded(tab, ".stop.mine circle", "cx") == 73
      and rounded(tab, ".stop.mine circle", "cy") == -42
    expect tab.texts(css(".stop.bottom .who")) == ["cy"]
      and rounded(tab, ".stop.bottom circle", "cy") == 84
    expect tab.attribute(css(".stop.mine .arrow"), "transform") == "translate(73 42) rotate(120)"
  })
}

fn rounded(tab: BrowserTab, selector: Str, attribute: Str) -> Int? {
  text = try tab.attribute(css(selector), attribute)
  (try text.to_float()).round().to_int()
}

test "the screen says why there are no loops" {
  play(() => {
    Club { round, ann, .. } = new_club()
    tab = ann.open_tab("/rounds/{round}/loops")
    expect tab.is_visible("No loops yet")
    close_round(round)
    expect scenarios.becomes_true(5s, () => tab.is_visible("No games moved"))
  })
}
