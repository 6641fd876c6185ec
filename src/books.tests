import test_tabs { css }
import server/scenarios
import ./account { signed_in }
import ./helpers { new_book, new_judge, readers_of }
import ./main { play }

with scenarios, test_tabs

test "the chair assigns a book from a list that puts the lightest load first" {
  play(() => {
    (ann, bo, cy, di) = (new_judge("ann"), new_judge("bo"), new_judge("cy"), new_judge("di"))
    _ = new_book("Fen", pages: 250, read_by: [copy bo, copy di])
    salt = new_book("Salt", pages: 100, read_by: [di])
    ann.step_back(salt)

    tab = signed_in("chair").open_tab("/books/{salt}")
    expect tab.texts(css(".panel .name")) == ["di", "cy", "bo", "ann"]
    expect tab.texts(css(".panel small")) == [350, 0, 250, 0].map(n => "{n} pages on their pile")
    expect not tab.is_visible("Assign to ann")
    tab.click("Assign to cy")
    expect not tab.is_visible("Assign to bo")
    tab.click("Take di off")
    expect readers_of(salt) == ["cy"]
    expect not cy.client.open_tab("/books/{salt}").is_visible("Assign to bo")
  })
}

test "a judge who has declined a free place is marked, and can't be assigned it" {
  play(() => {
    (ann, bo, _) = (new_judge("ann"), new_judge("bo"), new_judge("cy"))
    salt = new_book("Salt", read_by: [ann])
    bo.decline(:free_place(salt, bo.id))

    tab = signed_in("chair").open_tab("/books/{salt}")
    expect tab.texts(css(".panel .status")) == ["Reading", "Declined"]
    expect tab.is_visible("Assign to cy") and not tab.is_visible("Assign to bo")
  })
}

test "the panel sees who stepped back, and only that judge and the chair see why" {
  play(() => {
    (ann, bo, salt) = (new_judge("ann"), new_judge("bo"), new_book("Salt"))
    anns = ann.client.open_tab("/books/{salt}")
    anns.click("Step back from Salt")
    anns.type("Reason (optional)", "I edited it.")
    anns.click(css("dialog button", text: "Step back"))

    (chairs, bos) =
      (signed_in("chair").open_tab("/books/{salt}"), bo.client.open_tab("/books/{salt}"))
    expect anns.is_visible("I edited it.") and chairs.is_visible("I edited it.")
    expect bos.is_visible("Stepped back") and not bos.received_text().contains("edited")

    ann.undo_step_back(salt)
    chairs.reload()
    expect not chairs.is_visible("I edited it.")
  })
}
