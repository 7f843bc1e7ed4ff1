// Follows "A first round" in README.md, press by press. Change the two together.
import test_tabs { BrowserTab, css, open_tab }
import server/scenarios { checkpoint }
import ./helpers { join_by_form, lines_mailed_to, sign_in_by_form }
import ./main { play }

fn list_game(tab: BrowserTab, title: Str) {
  tab.click("Your want lists")
  tab.click("List a game")
  tab.type("Title", title)
  tab.click("List it")
}

test "the README's first round goes as it says" with scenarios, test_tabs {
  play(() => {
    tab = open_tab("/")
    sign_in_by_form(tab, "admin", "a-password")
    tab.click("Start a round")
    tab.type("Title", "Spring swap")
    tab.click("Start the round")
    list_game(tab, "Azul")
    tab.click("Sign out")

    join_by_form(tab, "Bo")
    tab.click("Spring swap")
    list_game(tab, "Brass")
    tab.click("Accept Azul from Admin")
    tab.click("Add your address")
    tab.type("Where to send your games", "2 Birch Road")
    tab.click("Save")
    tab.click("Sign out")

    join_by_form(tab, "Cy")
    tab.click("Spring swap")
    list_game(tab, "Catan")
    tab.click("Accept Brass from Bo")
    tab.click("Sign out")

    sign_in_by_form(tab, "admin", "a-password")
    tab.click("Spring swap")
    tab.click("Your want lists")
    tab.click("Accept Catan from Cy")
    since = checkpoint()
    tab.click("Close round")
    tab.click("Close and trade")

    tab.click("Your note")
    expect tab.texts(css(".direction, .swap h3, .address"))
      == ["Send to Bo", "Azul", "2 Birch Road", "Expect from Cy", "Catan"]
    expect lines_mailed_to("admin", since)[..3] == [
      "You have 1 game to send, now that Spring swap has closed.",
      "Send Azul to Bo.",
      "Expect Catan from Cy.",
    ]

    tab.click("I've sent Azul")
    tab.click("Catan has arrived")
    tab.click("Loops")
    expect tab.texts(css("figcaption")) == ["Loop 1 · 3 games"]
    expect tab.texts(css("td .status")) == ["On its way", "Not sent yet", "Arrived"]
  })
}
