import test_tabs { css, open_tab }
import server/scenarios { becomes_true }
import ./account { join_by_form, joined, signed_in }
import ./main { play }
import ./people { id_of, invited }

with scenarios

test "a newcomer sees nothing until the chair gives them a seat" with test_tabs {
  play(() => {
    newcomer = open_tab("/")
    join_by_form(newcomer, "ann")
    expect newcomer.has_text(css("h1"), "You don't have a seat on the panel yet.")

    expect newcomer.count(css("nav")) == 0

    office = signed_in("chair").open_tab("/people")
    expect office.texts(css(".others .name")) == ["Chair", "ann"]
    office.click("Give ann@example.com a seat")
    expect office.texts(css(".judges .name")) == ["ann"]
    expect becomes_true(30s, () => newcomer.is_visible("The book prize"))

    office.click("Take ann@example.com off the panel")
    office.click("Take off")
    expect becomes_true(30s, () => newcomer.has_text(css("h1"), "You don't have a seat"))
  })
}

test "the chair names the prize, and only the panel is told its name" with test_tabs {
  play(() => {
    office = signed_in("chair").open_tab("/people")
    office.type("Name of the prize", "The Heron Prize")
    office.click("Rename")
    expect invited("ann").0.open_tab("/").texts(css(".brand")) == ["The Heron Prize"]
    expect joined("eve").send(Server.account.me()).prize_name is none
  })
}

test "a judge changes their own name" with test_tabs {
  play(() => {
    tab = invited("ann").0.open_tab("/account")
    tab.type("Your name, as the panel sees it", "Ann Okafor")
    tab.click("Change name")
    expect signed_in("chair").open_tab("/people").texts(css(".judges .name")) == ["Ann Okafor"]
  })
}

test "a disabled or withdrawn account loses its seat, and can't be given one" {
  play(() => {
    (chair, (_, ann_id)) = (signed_in("chair"), invited("ann"))
    chair.send(Server.people.invite("bo", "bo@example.com"))
    bo_id = id_of(chair, "bo")
    chair.send(Server.people.set_disabled(ann_id, true))
    chair.send(Server.people.withdraw(bo_id))
    expect chair.send(Server.people.list()).all(person => not person.is_judge)
    expect chair.send(Server.panel.seat(ann_id)) fails e and e.message.contains("enable it first")
    expect chair.send(Server.panel.seat(bo_id)) fails e and e.kind is :not_found
  })
}
