import calls { Edit, Seen }
import test_tabs { css }
import server/scenarios
import ./account { signed_in }
import ./helpers { edit_book, entry, new_book, new_judge, settle_plan, split_prize, withdraw_book }
import ./main { play }
import ./offers
import ./piles
import ./entries
import ./panel

with scenarios, test_tabs

test "the history says who did what to each pile, and never why someone stepped back" {
  play(() => {
    (chair, ann) = (signed_in("chair"), new_judge("ann"))
    salt = new_book("Salt", readers: 1, read_by: [copy ann])
    ann.set_finished(salt, true)
    settle_plan()
    ann.step_back(salt)
    ann.undo_step_back(salt)
    chair.send(Server.piles.add(salt, ann.id))
    chair.send(Server.piles.remove(salt, ann.id))
    ann.take_book(salt)
    ann.drop_book(salt)
    edit_book(salt, readers: 2)
    withdraw_book(salt)
    chair.send(Server.panel.unseat(ann.id))

    expect chair.open_tab("/history").texts(css(".events p")).reversed() == [
      "ann joined the panel.",
      "Chair entered “Salt”.",
      "ann took “Salt”.",
      "Chair settled the plan.",
      "ann stepped back from “Salt”. The plan was reopened.",
      "ann is free to judge “Salt” after all.",
      "Chair assigned “Salt” to ann.",
      "Chair took “Salt” off ann's pile.",
      "ann took “Salt”.",
      "ann dropped “Salt”.",
      "Chair edited “Salt”.",
      "Chair withdrew “Salt”.",
      "ann left the panel.",
    ]
  })
}

test "the plan shows the latest changes, with a swap as one" {
  play(() => {
    it = split_prize()
    it.chair.send(Server.offers.make_now(it.salt_for_moss()))
    latest = it.ben.client.open_tab("/").texts(css(".events p"))
    expect latest.size == 5
    expect latest[0] == "“Salt” passed from ann to cat. “Moss” passed from cat to ann."
  })
}

test "the older changes start where the newest end" {
  play(() => {
    chair = signed_in("chair")
    for number in 1..=52 { _ = chair.send(Server.entries.add(entry("{number}"))) }
    tab = chair.open_tab("/history")
    expect tab.texts(css(".events p")).last() == "Chair entered “3”."
    tab.click("Older changes")
    expect tab.texts(css(".events p")) == ["Chair entered “2”.", "Chair entered “1”."]
  })
}
