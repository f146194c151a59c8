import test_tabs { css }
import server/scenarios {
  TestClient, anonymous, checkpoint, consistently, send_sigterm, start, start_command,
}
import ./account
import ./helpers { everyone, id_of, invited, mailed_code, signed_in, submitted }
import ./main { Delays, at_once, play }
import ./people
import ./reset

test "an admin invites someone as an admin, demotes them, and disables them"
    with scenarios, test_tabs {
  play(() => {
    (office, since) = (signed_in("admin").open_tab("/account"), checkpoint())
    office.click("Account menu")
    office.click("People")
    office.type("Their name", "ann")
    office.type("Their email", "ann@example.com")
    office.type("Their role", "admin")
    office.click("Invite")
    anonymous().send(Server.reset.set_password(mailed_code("ann", since), "a-password"))

    ann = signed_in("ann")
    expect ann.send(Server.people.list()).size == 2
    office.click("Change ann@example.com")
    office.click("Make coach")
    expect ann.send(Server.people.list()) fails e and e.kind is :forbidden
    office.click("Change ann@example.com")
    office.click("Disable")
    expect ann.send(Server.people.list()) fails e and e.kind is :signed_out
  })
}

test "an official can't invite anyone, or change an account" with scenarios {
  play(() => {
    ((ann, _), _) = (invited("ann", :official), invited("bo", :official))
    inviting = Server.people.invite("cy", "cy@example.com", :coach)
    expect ann.send(inviting) fails e and e.kind is :forbidden
    for person in signed_in("admin").send(Server.people.list()) {
      expect ann.send(Server.people.set_disabled(person.id, true)) fails e and e.kind is :forbidden
    }
  })
}

test "an admin can disable another, even the first, but not themselves" with scenarios {
  play(() => {
    ((ann, ann_id), first) = (invited("ann", :admin), signed_in("admin"))
    ann.send(Server.people.set_disabled(id_of(ann, "admin"), true))
    expect first.send(Server.people.list()) fails e and e.kind is :signed_out
    expect ann.send(Server.people.set_disabled(ann_id, true)) fails e and e.kind is :forbidden
  })
}

test "the first admin has the name that the settings give them" with scenarios {
  play(() => {
    expect signed_in("admin").send(Server.account.profile()).name == "Mrs Grant"
  })
}

// ## Names

fn refusal_of(admin: TestClient, name: state.UserName, address: Str) -> Text? {
  admin.send(Server.people.invite(name, "{address}@example.com", :official)) catch error {
    return error.message
  }

  none
}

const name_is_taken = "Another account has that name. If this is someone else, add an initial."

test "nobody is invited under an official's name, even once she's disabled" with scenarios {
  play(() => {
    (admin, since) = (signed_in("admin"), checkpoint())
    expect refusal_of(admin, "Olga Reid", "olga") is none
    anonymous().send(Server.reset.set_password(mailed_code("olga", since), "a-password"))
    expect refusal_of(admin, "olga  REID", "other") == name_is_taken
    admin.send(Server.people.set_disabled(id_of(admin, "olga"), true))
    expect refusal_of(admin, "olga  REID", "other") == name_is_taken

    expect refusal_of(admin, "Olga M. Reid", "olga-m") is none
    _ = mailed_code("olga-m", since)
    expect consistently(20s, () => since.outgoing_calls("MAIL other@example.com").is_empty())
    expect everyone(admin) == ["Mrs Grant", "Olga Reid", "Olga M. Reid"]
  })
}

test "an invitation can be sent again, and holds its name until it's withdrawn" with scenarios {
  play(() => {
    (admin, first) = (signed_in("admin"), checkpoint())
    expect refusal_of(admin, "Pat O'Neil", "pat") is none
    (first_code, second) = (mailed_code("pat", first), checkpoint())
    expect refusal_of(admin, "Pat O'Neil", "pat") is none
    expect mailed_code("pat", second) != first_code

    expect refusal_of(admin, "Pat O’Neil", "other") == name_is_taken
    admin.send(Server.people.withdraw(id_of(admin, "pat")))
    expect refusal_of(admin, "Pat O’Neil", "other") is none
    expect everyone(admin) == ["Mrs Grant", "Pat O’Neil"]
  })
}

test "an invitation that's sent again can have a new name, but not a taken one"
    with scenarios, test_tabs {
  play(() => {
    admin = signed_in("admin")
    expect refusal_of(admin, "Pta", "pat") is none
    office = admin.open_tab("/people")
    office.type("Their name", "mrs grant")
    office.type("Their email", "pat@example.com")
    office.click("Invite")
    expect office.texts(css(".field-error")) == [name_is_taken]
    office.type("Their name", "Pat")
    office.click("Invite")
    expect everyone(admin) == ["Mrs Grant", "Pat"]
  })
}

test "someone who has acted can't be renamed by an invitation, or be withdrawn" with scenarios {
  play(() => {
    (admin, (ann, ann_id)) = (signed_in("admin"), invited("ann"))
    _ = submitted(ann, "Tia", 12.50)
    expect admin.post_call(Server.people.invite("Amy", "ann@example.com", :coach)).status() == 409
    expect admin.post_call(Server.people.withdraw(ann_id)).status() == 409
    expect everyone(admin) == ["Mrs Grant", "ann"]
  })
}

test "when two admins invite the same name at once, one account gets it" (delays: Delays)
    with scenarios {
  set_time_limit(5m)
  play(() => {
    admins = [signed_in("admin"), invited("ann", :admin).0]
    replies = at_once(2, delays, i => {
      admins[i].post_call(Server.people.invite("Olga", "olga{i}@example.com", :official))
    })

    expect replies.sorted() == [200, 400]
    expect everyone(admins[0]) == ["Mrs Grant", "ann", "Olga"]
  })
}

test "settings that would add an admin under a taken or hidden name stop the server"
    with scenarios {
  play(() => {
    send_sigterm()
    second = start_command("ADMIN_EMAIL=second@example.com" + each("", " ADMIN_NAME=Otis\u{2800}"))
    expect second.wait_for_exit(10s) == 2 and second.stderr().contains("ADMIN_NAME")

    start(["ADMIN_EMAIL=second@example.com", "ADMIN_NAME=Mrs A. Grant"])
    expect everyone(signed_in("second")) == ["Mrs Grant", "Mrs A. Grant"]
  })
}

test "settings that add nobody don't stop the server, though their name is taken" with scenarios {
  play(() => {
    changed: List<Text> = each(
      [],
      ["ADMIN_EMAIL= Admin@Example.com "],
      ["ADMIN_EMAIL="],
      ["ADMIN_EMAIL=not-an-address"],
      ["ADMIN_EMAIL=second@example.com", "ADMIN_PASSWORD="],
      ["ADMIN_EMAIL=second@example.com", "ADMIN_PASSWORD=short"],
    )
    start(changed)
    expect everyone(signed_in("admin")) == ["Mrs Grant"]
  })
}

test "the server restarts when ADMIN_EMAIL is a disabled admin's, or an invited person's"
    with scenarios {
  play(() => {
    ann = invited("ann", :admin).0
    ann.send(Server.people.set_disabled(id_of(ann, "admin"), true))
    expect refusal_of(ann, "Pat", "pat") is none
    start([each("ADMIN_EMAIL=admin@example.com", "ADMIN_EMAIL=pat@example.com")])
    expect everyone(ann) == ["Mrs Grant", "ann", "Pat"]
  })
}
