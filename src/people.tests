import calls { ExportCall }
import test_tabs { open_tab }
import server/scenarios { TestClient, anonymous, checkpoint, start }
import ./helpers { id_of, invited, joined, mailed_code, name_is_taken, renaming, signed_in }
import ./main { play }
import ./reset

test "an admin invites someone as an organizer, demotes them, and disables them"
    with scenarios, test_tabs {
  play(() => {
    (office, since) = (signed_in("admin").open_tab("/account"), checkpoint())
    office.click("People")
    office.type("Their name", "ann")
    office.type("Their email", "ann@example.com")
    office.type("Their role", "organizer")
    office.click("Invite")
    anonymous().send(Server.reset.set_password(mailed_code("ann", since), "a-password"))

    ann = signed_in("ann")
    expect ann.send(Server.people.list()).size == 2
    office.click("Make ann@example.com collector")
    expect ann.send(Server.people.list()) fails e and e.kind is :forbidden
    office.click("Disable ann@example.com")
    expect ann.send(Server.people.list()) fails e and e.kind is :signed_out
  })
}

test "an organizer can't give a role, or change their equals or an admin" with scenarios {
  play(() => {
    ((ann, _), _) = (invited("ann", :organizer), invited("bo", :organizer))
    inviting = Server.people.invite("cy", "cy@example.com", :organizer)
    expect ann.send(inviting) fails e and e.kind is :forbidden
    for person in ann.send(Server.people.list()) {
      expect ann.send(Server.people.set_disabled(person.id, true)) fails e and e.kind is :forbidden
    }
  })
}

test "an admin can disable another, even the first, but not themselves" with scenarios {
  play(() => {
    ((ann, ann_id), first) = (invited("ann", :admin), signed_in("admin"))
    ann.send(Server.people.set_disabled(id_of(ann, "admin"), true))
    expect first.send(Server.people.list()) fails e and e.kind is :signed_out
    expect ann.send(Server.people.set_disabled(ann_id, true)) fails e and e.kind is :forbidden
  })
}

test "an invited or disabled account keeps its name, until it's withdrawn" with scenarios {
  play(() => {
    (admin, bo, (_, di_id)) = (signed_in("admin"), joined("bo"), invited("di"))
    admin.send(Server.people.set_disabled(di_id, true))
    admin.send(Server.people.invite("cy", "cy@example.com", :collector))
    expect bo.send(renaming("bo", each("Cy", "Di"))) fails e and e.message == name_is_taken
    admin.send(Server.people.withdraw(id_of(admin, "cy")))
    expect bo.send(renaming("bo", "Cy")).name == "Cy"
  })
}

test "inviting someone again sends a new link, unless it's under another's name" with scenarios {
  play(() => {
    admin = signed_in("admin")
    links = List.filled_by(2, _ => {
      since = checkpoint()
      admin.send(Server.people.invite("Cy", "cy@example.com", :collector))
      mailed_code("cy", since)
    })

    expect admin.send(Server.people.invite("Admin", "cy@example.com", :collector)) fails e
      and e.message == name_is_taken
    expect links[0] != links[1]
    anonymous().send(Server.reset.set_password(links[1], "a-password"))
    expect signed_in("cy").send(Server.account.my_name()) == "Cy"
  })
}

test "a new ADMIN_EMAIL adds an admin, under a name that nobody has" with scenarios {
  play(() => {
    _ = joined("bo").send(renaming("bo", "ADMIN  2"))
    start(["ADMIN_EMAIL=second@example.com"])
    second = signed_in("second")
    expect second.send(Server.account.is_admin())
    expect second.send(Server.account.my_name()) == "Admin 3"
  })
}
