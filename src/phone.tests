// Shows each screen on a phone, with the longest titles and names that can be typed.
import test_tabs { BrowserTab, css }
import server/scenarios
import ./helpers {
  close_round, closing_of, grouping, joined, listed, renaming, retitle, signed_in, started_round,
  ticking, ticking_group,
}
import ./main { play }

// Returns `screen` if anything on it spills out of its box, is cut off or has to be scrolled to.
fn spills(tab: BrowserTab, screen: Str) -> List<Text> {
  boxes = "html, main, dialog, [role=menu], [role=menuitem], [role=tablist], table, td, li, p, label, .card"
  if tab.overflows_horizontally(css(boxes)) { [screen] } else { [] }
}

test "the longest titles and names fit every screen of a phone" with scenarios, test_tabs {
  set_time_limit(5m)
  play(() => {
    (title, other_title, round_title) = ("W".repeat(100), "Q".repeat(100), "R".repeat(100))
    (admin, bo, round) = (signed_in("admin"), joined("bo"), started_round(round_title))
    _ = (admin.send(renaming("Admin", "N".repeat(100))), bo.send(renaming("bo", "M".repeat(100))))
    (given, spare, _) =
      (listed(admin, round, title), listed(admin, round, title), listed(admin, round, title))
    (received, second_copy, edited) =
      (listed(bo, round, title), listed(bo, round, title), listed(bo, round, title))
    bo.send(ticking(received, given))

    // These ticks make a trade, and bring up both of a want list's warnings.
    for call in [ticking(given, received), ticking(given, edited), ticking(spare, second_copy)] {
      admin.send(call)
    }

    retitle(bo, edited, title, other_title)
    tab = admin.open_tab("/")
    tab.resize(390, 800)
    var spilled = spills(tab, "rounds")
    tab.visit("/people")
    spilled += spills(tab, "people")
    tab.visit("/rounds/{round}/mine")
    spilled += spills(tab, "want-lists")
    tab.visit("/rounds/{round}")
    spilled += spills(tab, "games")
    tab.click("Open {other_title}")
    spilled += spills(tab, "game")
    tab.click("Remove game")
    spilled += spills(tab, "removing")

    tab.visit("/rounds/{started_round("Summer swap")}/mine")
    summer = tab.address()
    tab.click("List a game")
    tab.type("Title", title)
    tab.click("List it")
    spilled += spills(tab, "refusal")
    tab.click("Cancel")

    admin.send(closing_of(round, round_title))
    for screen in ["note", "loops"] {
      tab.visit("/rounds/{round}/{screen}")
      spilled += spills(tab, screen)
    }

    tab.visit(summer)
    tab.click("List one again")
    spilled += spills(tab, "leftovers")
    expect spilled == []
  })
}

test "groups fit a phone too, with the longest names, titles and notes" with scenarios, test_tabs {
  set_time_limit(5m)
  play(() => {
    (title, other_title, name) = ("W".repeat(100), "Q".repeat(100), "G".repeat(100))
    (ann, bo, round) = (joined("ann"), joined("bo"), started_round())
    _ = bo.send(renaming("bo", "M".repeat(100)))
    (first, second) = (listed(ann, round, title), listed(ann, round, title))
    wordy = listed(bo, round, title, notes: "N".repeat(1_000))
    edited = listed(bo, round, title)
    ann.send(ticking_group(first, ann.send(grouping(round, name, [wordy, edited]))))
    retitle(bo, edited, title, other_title)

    // These are pointed out by the group, and bring up the warning with its button.
    for offered in [first, second] { ann.send(ticking(offered, listed(bo, round, other_title))) }
    tab = ann.open_tab("/rounds/{round}/mine")
    tab.resize(390, 800)
    var spilled = spills(tab, "want-lists")
    tab.click("Ask for just one {other_title}")
    expect tab.count(css(".list-changes p")) == 2
    spilled += spills(tab, "new-group")
    tab.click("Cancel")

    tab.visit("/rounds/{round}")
    tab.click(css(".game-card.wanted:has(.notes) button"))
    spilled += spills(tab, "grouped-game")
    tab.visit("/rounds/{round}/groups")
    spilled += spills(tab, "groups")
    for button in ["Put games in {name}", "Rename {name}", "Delete {name}"] {
      tab.click(button)
      spilled += spills(tab, button)
      tab.click("Cancel")
    }

    close_round(round)
    tab.visit("/rounds/{round}/groups")
    spilled += spills(tab, "closed")
    expect spilled == []
  })
}

test "copying a list fits a phone, with the longest titles and notes" with scenarios, test_tabs {
  set_time_limit(5m)
  play(() => {
    (title, round_title) = ("W".repeat(100), "R".repeat(100))
    (ann, bo, spring) = (joined("ann"), joined("bo"), started_round(round_title))
    wordy = listed(ann, spring, title, notes: "N".repeat(1_000))
    _ = listed(ann, spring, title)
    ann.send(ticking(wordy, listed(bo, spring, "Brass")))
    signed_in("admin").send(closing_of(spring, round_title))
    summer = started_round("Summer swap")
    _ = listed(ann, summer, title)
    tab = ann.open_tab("/rounds/{summer}/mine")
    tab.resize(390, 800)
    tab.click("Copy ticks from…")
    var spilled = spills(tab, "sources")
    tab.click(css(".source strong"))
    expect tab.count(css(".toast")) == 1 and not tab.overflows_horizontally(css(".toasts, .toast"))
    spilled += spills(tab, "copied")
    expect spilled == []
  })
}
