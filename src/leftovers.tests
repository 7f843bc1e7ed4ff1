import test_tabs { css }
import server/scenarios
import ./closing { close_round, club_in_a_loop }
import ./games { listed }
import ./main { play }
import ./rounds { started_round }
import ./wants { Club }

test "a collector lists again a game that didn't trade" with scenarios, test_tabs {
  play(() => {
    Club { round, ann, bo, .. } = club_in_a_loop()
    _ = (listed(ann, round, "Agricola"), listed(bo, round, "Bus"))
    close_round(round)
    tab = ann.open_tab("/rounds/{started_round("Summer swap")}/mine")
    tab.click("List one again")
    expect tab.texts(css("[role=menuitem]")) == ["Agricola"]
    tab.click("Agricola")
    expect tab.texts(css(".game-choice strong")) == ["Agricola"]
    expect not tab.is_visible("List one again")
  })
}
