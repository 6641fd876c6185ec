import test_tabs
import server/scenarios { TestClient, becomes_true }
import ./account { signed_in }
import ./helpers { new_book, new_judge, settle_plan, split_prize }
import ./main { play }
import ./panel
import ./piles

with scenarios

test "the chair settles a complete plan, and no book can be dropped until it's reopened"
    with test_tabs {
  play(() => {
    (chair, ann, bo) = (signed_in("chair"), new_judge("ann"), new_judge("bo"))
    salt = new_book("Salt", read_by: [copy ann])
    office = chair.open_tab("/")
    expect not office.is_visible("Settle the plan")
    bo.take_book(salt)
    expect becomes_true(15s, () => office.is_visible("Settle the plan"))
    expect not ann.client.open_tab("/").is_visible("Settle the plan")
    office.click("Settle the plan")
    expect office.is_visible("The plan is settled")

    anns = ann.client.open_tab("/books")
    expect anns.is_visible("Step back from Salt") and not anns.is_visible("Drop Salt")
    expect not chair.open_tab("/books/{salt}").is_visible("Take ann off")
    expect ann.drop_book(salt) fails e and e.message.contains("The plan is settled")
    expect chair.send(Server.piles.remove(salt, ann.id)) fails e and e.message.contains("settled")

    office.click("Reopen")
    ann.drop_book(salt)
  })
}

test "a plan that's covered but not connected can't be settled" {
  play(() => {
    _ = split_prize()
    expect settle_plan() fails e and e.message.contains("isn't complete")
  })
}

test "a plan isn't settled if the loads have changed since the chair saw them" {
  play(() => {
    (chair, ann) = (signed_in("chair"), new_judge("ann"))
    _ = new_book("Salt", readers: 1, read_by: [copy ann])
    seen = Seen.of(chair.send(Server.overview.show()).judges)
    _ = new_book("Fen", readers: 1, read_by: [ann])
    expect chair.send(Server.settling.settle(seen)) fails e and e.message.contains("have changed")
  })
}

test "whatever leaves a settled plan incomplete reopens it, and nothing else does" {
  play(() => {
    (chair, ann, bo) = (signed_in("chair"), new_judge("ann"), new_judge("bo"))
    salt = new_book("Salt", read_by: [copy ann, copy bo])
    fen = new_book("Fen", readers: 1, read_by: [copy bo])
    settle_plan()
    ann.step_back(fen)
    ann.set_finished(salt, true)
    expect ann.client.send(Server.overview.show()).is_settled

    match each(0, 1, 2, 3) {
      0 => ann.step_back(salt)
      1 => _ = new_book("Late")
      2 => _ = new_judge("cy")
      else => chair.send(Server.panel.unseat(bo.id))
    }

    expect not ann.client.send(Server.overview.show()).is_settled
  })
}
