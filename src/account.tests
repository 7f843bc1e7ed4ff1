import calls { ExportCall }
import tasks
import test_tabs { BrowserTab, open_tab }
import server/scenarios {
  Checkpoint, Reply, TestClient, anonymous, as_user, becomes_true, checkpoint, last_as_reply,
  stored_rows,
}
import ./helpers {
  joined, mailed_code, name_is_taken, post_join, renaming, sign_in_by_form, signed_in,
}
import ./main { play }
import ./people

test "signing in takes the right password, which its owner can change" with scenarios, test_tabs {
  play(() => {
    (_, tab) = (joined("ann"), open_tab("/"))
    sign_in_by_form(tab, "ann", "a-wrong-one")
    expect tab.is_visible("Those details don't match an account.")
    sign_in_by_form(tab, "ann", "a-password")
    tab.visit("/account")
    tab.type("Current password", "a-password")
    tab.type("New password", "another-password")
    tab.click("Change password")
    expect tab.is_visible("Your password has been changed.")
  })
}

test "nobody joins without the code that was mailed to their address" with scenarios {
  play(() => {
    since = checkpoint()
    _ = post_join("ann", none)
    expect post_join("bo", mailed_code("ann", since)).contains("That code is wrong")
    expect anonymous().send(Server.account.sign_in("bo@example.com", "a-password")) fails _
  })
}

// ## Names

// `user` is the start of their email address.
fn joining(user: Str, name: Str, code: Text? = none) -> ExportCall<()> {
  Server.account.join(name, "{user}@example.com", "a-password", code)
}

fn code_for(user: Str, name: Str) -> Text {
  since = checkpoint()
  anonymous().send(joining(user, name))
  mailed_code(user, since)
}

fn saved_names() -> List<Text> { stored_rows("names").map(row => copy row.value).sorted() }

test "nobody can join, be invited or rename themselves as someone else" with scenarios {
  play(() => {
    (admin, alex, bo) = (signed_in("admin"), joined("alex"), joined("bo"))
    _ = alex.send(renaming("alex", "Alex Roy"))
    (names, since) = (saved_names(), checkpoint())
    refusals = [
      anonymous().post_call(joining("cy", "alex  roy")),
      admin.post_call(Server.people.invite("Álex Roy", "cy@example.com", :collector)),
      bo.post_call(renaming("bo", "ALEX ROY")),
    ]

    expect refusals.all(reply => reply.contains(name_is_taken))
    expect saved_names() == names and admin.send(Server.people.list()).size == 3
    expect not becomes_true(1m, () => not since.outgoing_calls("MAIL").is_empty())

    anonymous().send(joining("cy", "Alex Roy 2", code_for("cy", "Alex Roy 2")))
    _ = alex.send(renaming("Alex Roy", "ALEX ROY"))
    _ = alex.send(renaming("ALEX ROY", "Sam"))
    _ = bo.send(renaming("bo", "Alex Roy"))
    expect admin.send(Server.people.list()).map(person => copy person.name).sorted()
      == ["Admin", "Alex Roy", "Alex Roy 2", "Sam"]
  })
}

test "a name goes to the first who brings a code, and the other can choose again" with scenarios {
  play(() => {
    (ann_code, bo_code) = (code_for("ann", "Alex"), code_for("bo", "Alex"))
    anonymous().send(joining("bo", "Alex", bo_code))
    expect anonymous().send(joining("ann", "Alex", ann_code)) fails e and e.message == name_is_taken
    expect anonymous().send(Server.account.sign_in("ann@example.com", "a-password")) fails _
    anonymous().send(joining("ann", "Ann", ann_code))
    expect signed_in("ann").send(Server.account.my_name()) == "Ann"
  })
}

test "if three people reach for a name at once, just one gets it" with scenarios {
  play(() => {
    (admin, bo, code) = (signed_in("admin"), joined("bo"), code_for("ann", "Alex"))
    replies = simulate(only: [], () => tasks.map_index(3, i => match i {
      0 => anonymous().post_call(joining("ann", "Alex", code))
      1 => bo.post_call(renaming("bo", "Alex"))
      else => admin.post_call(Server.people.invite("Alex", "cy@example.com", :collector))
    }))

    expect replies.count(reply => reply.contains(name_is_taken)) == 2
    expect admin.send(Server.people.list()).count(person => person.name == "Alex") == 1
  })
}

test "someone whose name was taken while they waited for a code is told by the name"
    with scenarios, test_tabs {
  play(() => {
    (tab, since) = (open_tab("/"), checkpoint())
    tab.click("Create an account")
    tab.type("Email", "cy@example.com")
    tab.type("Name", "Bo")
    tab.type("Password", "a-password")
    tab.click("Join")
    tab.type("Code", mailed_code("cy", since))
    _ = joined("bo")
    tab.click("Join")
    expect tab.is_visible(name_is_taken) and tab.attribute("Name", "aria-invalid") == "true"
    tab.type("Name", "Cy")
    tab.click("Join")
    expect tab.is_visible("No rounds yet")
  })
}

test "each form says by the name that it's taken" with scenarios, test_tabs {
  play(() => {
    (visitor, office) = (open_tab("/"), signed_in("admin").open_tab("/people"))
    visitor.click("Create an account")
    visitor.type("Email", "cy@example.com")
    visitor.type("Password", "a-password")
    office.type("Their email", "cy@example.com")
    for (tab, field, button) in [
      (visitor, "Name", "Join"),
      (office, "Their name", "Invite"),
      (joined("bo").open_tab("/account"), "Name", "Save"),
    ] {
      tab.type(field, "admin")
      tab.click(button)
      expect tab.is_visible(name_is_taken) and tab.attribute(field, "aria-invalid") == "true"
    }
  })
}
