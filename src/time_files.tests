import test_tabs { css, open_tab }
import server/scenarios { anonymous }
import ./helpers {
  act, id_of, invited, protested, say_why, school, signed_in, slip_by, sports_day, submitted,
}
import ./main { play }
import ./people

with scenarios, test_tabs

test "a time's page tells a visitor who confirmed it, and who struck it out and why" {
  play(() => {
    ours = school()
    path = "/times/{submitted(ours.coach, "Tia", 12.50).id}"
    tab = ours.official.open_tab(path)
    expect tab.texts(css("dd")) == ["Sports Day", "6 Feb 2027", "+1.0 m/s", "4 May 2010"]
    expect tab.texts(css(".actions button")) == ["Confirm", "Reject", "Amend"]
    tab.click("Confirm: Tia's 12.50")
    tab.click("Cancel")
    expect tab.is_visible("Waiting for an official")
    act(tab, "Confirm", "Tia's 12.50")
    act(tab, "Strike out", "Tia's 12.50", "She ran out of her lane.")

    visitor = open_tab(path, browser: "visitor")
    expect visitor.texts(css("dd")) == ["Sports Day", "6 Feb 2027", "+1.0 m/s"]
    expect visitor.texts(css(".entry, .reason")) == [
      "Submitted by ann on 1 Mar 2027", "Confirmed by olga on 1 Mar 2027",
      "Struck out by olga on 1 Mar 2027", "She ran out of her lane.",
    ]
    expect visitor.is_visible("Not a record") and visitor.count(css(".actions")) == 0
  })
}

test "a visitor still reads who submitted and confirmed a time once they're both disabled" {
  play(() => {
    (admin, tia) = (signed_in("admin"), school().confirmed("Tia", 12.50))
    for name in ["ann", "olga"] {
      admin.send(Server.people.set_disabled(id_of(admin, name), true))
    }

    expect open_tab("/times/{tia.id}", browser: "visitor").texts(css(".entry"))
      == ["Submitted by ann on 1 Mar 2027", "Confirmed by olga on 1 Mar 2027"]
  })
}

test "a coach reads why their time was rejected, and a visitor never sees it" {
  play(() => {
    ours = school()
    id = submitted(ours.coach, "Tia", 12.50).id
    expect anonymous().send(Server.time_files.open(id)) fails e and e.kind is :not_found
    act(ours.official.open_tab("/times/{id}"), "Reject", "Tia's 12.50", "The sheet says 13.50.")
    expect ours.coach.open_tab("/times/{id}").texts(css(".entry strong, .reason"))
      == ["Submitted", "Rejected", "The sheet says 13.50."]
    expect anonymous().send(Server.time_files.open(id)) fails e and e.kind is :not_found
  })
}

test "a rejection's reason can have 1,000 letters, and no more" {
  play(() => {
    us = sports_day()
    tab = us.olga.open_tab("/times/{slip_by(us.ann).id}")
    act(tab, "Reject", "Bea's 12.05", "a".repeat(1_001))
    expect tab.texts(css(".field-error")) == [say_why]
    tab.type("Reason", "a".repeat(1_000))
    tab.click(css("dialog button", text: "Reject"))
    expect tab.texts(css(".entry strong, .reason")) == ["Submitted", "Rejected", "a".repeat(1_000)]
  })
}

test "each dialog that asks for a reason says truly what a visitor will see" {
  play(() => {
    button = each("Reject", "Strike out", "Protest", "Uphold protest", "Dismiss protest")
    ours = school()
    tia = if button == "Reject" {
      submitted(ours.coach, "Tia", 12.50)
    } else {
      ours.confirmed("Tia", 12.50)
    }

    if button.ends_with(" protest") { _ = protested(ours.coach, tia) }
    tab = invited("omar", :official).0.open_tab("/times/{tia.id}")
    tab.click("{button}: Tia's 12.50")
    promise = tab.texts(css("dialog p")).join(" ")
    tab.type("Reason", "I saw the film.")
    tab.click(css("dialog button", text: button))

    public = open_tab("/times/{tia.id}", browser: "visitor").screen()
    expect public.contains("omar") == promise.starts_with("Anyone")
    expect public.contains("I saw the film.") == promise.starts_with("Anyone will be able to read")
  })
}

test "an official who submitted a time is only offered to withdraw it" {
  play(() => {
    olga = school().official
    _ = submitted(olga, "Tia", 12.50)
    tab = olga.open_tab("/submit")
    tab.click("Tia")
    expect tab.texts(css(".actions button")) == ["Withdraw"]
    act(tab, "Withdraw", "Tia's 12.50")
    expect tab.address() == "/submit" and tab.is_visible("You haven't submitted a time yet.")
  })
}

test "a time's page says whether it is, shares or once was the record" {
  play(() => {
    ours = school()
    (ava, bea) = (ours.confirmed("Ava", 12.60, "2025-10-04"), ours.confirmed("Bea", 12.45))
    expect honour_shown(ava) == ["Former school record"] and honour_shown(bea) == ["School record"]
    expect honour_shown(ours.confirmed("Cam", 12.45)) == ["Shared school record"]
    expect honour_shown(ours.confirmed("Dee", 12.46)) == ["Not a record"]
  })
}

fn honour_shown(shown: ShownTime) -> List<Text> {
  open_tab("/times/{shown.id}").texts(css(".banner .eyebrow"))
}
