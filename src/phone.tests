// Shows each screen on a phone, with the longest titles and names that can be typed.
import test_tabs { BrowserTab, css }
import server/scenarios
import ./account { joined, signed_in }
import ./closing { closing_of }
import ./games { listed, retitle }
import ./main { play }
import ./profile { renaming }
import ./rounds { started_round }
import ./wants { ticking }

// Returns `screen` if anything on it spills out of its box, is cut off or has to be scrolled to.
fn spills(tab: BrowserTab, screen: Str) -> List<Text> {
  boxes = "html, main, dialog, [role=menu], [role=menuitem], table, td, li, p, label, .card"
  if tab.overflows_horizontally(css(boxes)) { [screen] } else { [] }
}

test "the longest titles and names fit every screen of a phone" with scenarios, test_tabs {
  set_time_limit(5m)
  play(() => {
    (title, other_title, round_title) = ("W".repeat(100), "Q".repeat(100), "R".repeat(100))
    (admin, bo, round) = (signed_in("admin"), joined("bo"), started_round(round_title))
    _ = (admin.send(renaming("Admin", "N".repeat(100))), bo.send(renaming("bo", "M".repeat(100))))
    (given, spare, _) =
      (listed(admin, round, title), listed(admin, round, title), listed(admin, round, title))
    (received, second_copy, edited) =
      (listed(bo, round, title), listed(bo, round, title), listed(bo, round, title))
    bo.send(ticking(received, given))

    // These ticks make a trade, and bring up both of a want list's warnings.
    for call in [ticking(given, received), ticking(given, edited), ticking(spare, second_copy)] {
      admin.send(call)
    }

    retitle(bo, edited, title, other_title)
    tab = admin.open_tab("/")
    tab.resize(390, 800)
    var spilled = spills(tab, "rounds")
    tab.visit("/people")
    spilled += spills(tab, "people")
    tab.visit("/rounds/{round}/mine")
    spilled += spills(tab, "want-lists")
    tab.visit("/rounds/{round}")
    spilled += spills(tab, "games")
    tab.click("Open {other_title}")
    spilled += spills(tab, "game")
    tab.click("Remove game")
    spilled += spills(tab, "removing")

    tab.visit("/rounds/{started_round("Summer swap")}/mine")
    summer = tab.address()
    tab.click("List a game")
    tab.type("Title", title)
    tab.click("List it")
    spilled += spills(tab, "refusal")
    tab.click("Cancel")

    admin.send(closing_of(round, round_title))
    for screen in ["note", "loops"] {
      tab.visit("/rounds/{round}/{screen}")
      spilled += spills(tab, screen)
    }

    tab.visit(summer)
    tab.click("List one again")
    spilled += spills(tab, "leftovers")
    expect spilled == []
  })
}
