// Follows README.md's "Making a plan", so keep the two alike.
import test_tabs { css, open_tab }
import server/scenarios { checkpoint }
import ./account { mailed_code, sign_in_by_form }
import ./main { play }

with scenarios, test_tabs

test "the README's example ends in a settled plan" {
  play(() => {
    (office, since) = (open_tab("/"), checkpoint())
    sign_in_by_form(office, "chair", "a-password")
    office.click("People")
    for name in ["Ann", "Ben", "Cat"] {
      office.type("Their name", name)
      office.type("Their email", "{name.lower_ascii()}@example.com")
      office.click("Invite")
    }

    office.click("Books")
    office.click("Paste a list")
    office.type("Your list", "Salt, Iris Vane, 300\nTide, Rosa Quill, 200\nMoss, Ida Marsh, 400")
    office.click("Add them all")

    anns = open_tab("/reset#{mailed_code("ann", since)}", browser: "private")
    anns.type("Password", "a-password")
    anns.click("Set password")
    anns.click("Sign in with it")
    sign_in_by_form(anns, "ann", "a-password")
    anns.click("Books")
    anns.click("Take Tide")
    anns.click("Step back from Salt")
    anns.click(css("dialog button", text: "Step back"))

    office.click("Plan")
    office.click("Fill the rest")
    expect office.texts(css(".draft-piles .name")) == ["Ann", "Ben", "Cat"]
    expect office.texts(css(".draft-piles .book-title")) == ["Moss", "Salt", "Tide", "Moss", "Salt"]
    expect office.texts(css(".load-change"))
      == ["200 → 600 pages", "0 → 500 pages", "0 → 700 pages"]
    office.click("Accept the draft")
    expect office.is_visible("The plan is complete")
    office.click("Settle the plan")
    expect office.is_visible("The plan is settled")
  })
}
