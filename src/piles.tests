import tasks
import test_tabs { css }
import server/scenarios { becomes_true, kill, start, wait }
import ./account { signed_in }
import ./helpers { new_book, new_judge, readers_of }
import ./main { play }
import ./panel
import ./step_backs

with scenarios

test "five judges race for a book's last place, and exactly one gets it" {
  play(() => {
    simulate(only: [], () => {
      salt = new_book("Salt", read_by: [new_judge("ann")])
      rivals = ["bo", "cy", "di", "ed", "flo"].map(name => new_judge(name))
      replies = tasks.map_index(rivals.size, i => {
        rivals[i].client.post_call(Server.piles.add(salt, rivals[i].id))
      })

      expect replies.count(reply => reply.status() == 200) == 1
      expect replies.count(reply => reply.contains("has just been taken")) == 4
      expect readers_of(salt).size == 2
    })
  })
}

test "a judge who takes a book twice holds one place, which is free again once they drop it" {
  play(() => {
    (ann, bo) = (new_judge("ann"), new_judge("bo"))
    salt = new_book("Salt", readers: 1, read_by: [copy ann, copy ann])
    expect readers_of(salt) == ["ann"]
    ann.drop_book(salt)
    bo.take_book(salt)
    expect readers_of(salt) == ["bo"]
  })
}

test "the chair can change a judge's pile, but another judge can't" {
  play(() => {
    (chair, ann, bo) = (signed_in("chair"), new_judge("ann"), new_judge("bo"))
    salt = new_book("Salt")
    expect bo.client.send(Server.piles.add(salt, ann.id)) fails e and e.kind is :forbidden
    chair.send(Server.piles.add(salt, ann.id))
    expect bo.client.send(Server.piles.remove(salt, ann.id)) fails e and e.kind is :forbidden
    expect readers_of(salt) == ["ann"]
    chair.send(Server.piles.remove(salt, ann.id))
    expect readers_of(salt).is_empty()
  })
}

test "a chair who has no seat can't take a book or step back from one" {
  play(() => {
    (chair, salt) = (signed_in("chair"), new_book("Salt"))
    chair_id = chair.send(Server.account.me()).id
    expect chair.send(Server.piles.add(salt, chair_id)) fails e
      and e.message.contains("Only a judge")
    expect chair.send(Server.step_backs.declare(salt, "")) fails e
      and e.message.contains("Only a judge")
    chair.send(Server.panel.seat(chair_id))
    chair.send(Server.piles.add(salt, chair_id))
  })
}

test "stepping back frees a place, and nobody can give it back until the judge undoes that" {
  play(() => {
    (chair, ann) = (signed_in("chair"), new_judge("ann"))
    salt = new_book("Salt", read_by: [copy ann])
    ann.step_back(salt)
    expect readers_of(salt).is_empty()
    kill()
    start([])
    expect ann.take_book(salt) fails e and e.message == "You have stepped back from “Salt”."
    expect chair.send(Server.piles.add(salt, ann.id)) fails e
      and e.message == "ann has stepped back from “Salt”."
    ann.undo_step_back(salt)
    ann.take_book(salt)
  })
}

test "a judge who steps back just as the chair assigns the book never ends up with it" {
  play(() => {
    simulate(only: [], () => {
      (chair, ann, salt) = (signed_in("chair"), new_judge("ann"), new_book("Salt"))
      _ = tasks.map_index(2, i => {
        if i == 0 {
          chair.post_call(Server.piles.add(salt, ann.id))
        } else {
          ann.client.post_call(Server.step_backs.declare(salt, ""))
        }
      })

      expect readers_of(salt).is_empty()
    })
  })
}

test "a judge who leaves the panel gives up their places, and their step backs wait for them" {
  play(() => {
    (chair, ann, bo) = (signed_in("chair"), new_judge("ann"), new_judge("bo"))
    (salt, fen) = (new_book("Salt", read_by: [copy ann, bo]), new_book("Fen"))
    ann.step_back(fen)
    chair.send(Server.panel.unseat(ann.id))
    expect readers_of(salt) == ["bo"]
    expect ann.take_book(salt) fails e and e.kind is :forbidden
    chair.send(Server.panel.seat(ann.id))
    expect ann.take_book(fen) fails e and e.message.contains("stepped back")
  })
}

// ## Through the page

test "the table shows each book's readers, and how it stands for this judge" with test_tabs {
  play(() => {
    (ann, bo) = (new_judge("ann"), new_judge("bo"))
    _ = new_book("Salt", pages: 1_200, readers: 3, read_by: [copy ann, copy bo])
    _ = new_book("Fen", pages: 90, readers: 1, read_by: [copy bo])
    _ = new_book("Moth", pages: 300, read_by: [bo])
    ann.step_back(new_book("Ash", pages: 45))

    tab = ann.client.open_tab("/books")
    expect tab.is_visible("4 entries, 1,635 pages, 4 reading places left")
    expect tab.texts(css("tbody .book-title")) == ["Ash", "Fen", "Moth", "Salt"]
    expect tab.texts(css("tbody .count")) == ["0 of 2", "1 of 1", "1 of 2", "2 of 3"]
    expect tab.texts(css("tbody .status"))
      == ["You stepped back", "Has its readers", "Needs readers", "On your pile"]
    expect tab.is_visible("Take Moth")
    expect not tab.is_visible("Take Ash")
      and not tab.is_visible("Take Fen")
      and not tab.is_visible("Take Salt")
  })
}

test "a judge takes a book, drops it, steps back from it and undoes that" with test_tabs {
  play(() => {
    (tab, salt) = (new_judge("ann").client.open_tab("/books"), new_book("Salt"))
    tab.reload()
    tab.click("Take Salt")
    expect readers_of(salt) == ["ann"]
    tab.click("Drop Salt")
    expect readers_of(salt).is_empty()

    tab.click("Step back from Salt")
    tab.click(css("dialog button", text: "Step back"))
    expect tab.texts(css("tbody .status")) == ["You stepped back"]
    tab.click("Undo step back from Salt")
    tab.click("Yes, I am")
    expect tab.is_visible("Take Salt")
  })
}

test "of two judges who both see a last place, the slower is told that it's gone" with test_tabs {
  play(() => {
    salt = new_book("Salt", readers: 1)
    (ann, bo) =
      (new_judge("ann").client.open_tab("/books"), new_judge("bo").client.open_tab("/books"))
    bo.set_network(:late_request(2s))
    bo.click("Take Salt")
    ann.click("Take Salt")
    expect becomes_true(
      5s,
      () => bo.has_text(css("body"), "The last place on “Salt” has just been taken."),
    )
    expect readers_of(salt) == ["ann"]
  })
}

test "a book is taken once, whatever the network does" with test_tabs {
  play(() => {
    salt = new_book("Salt", readers: 1)
    tab = new_judge("ann").client.open_tab("/books")
    tab.set_network(each(:lost_request(1), :lost_reply(1), :repeat(5s)))
    tab.click("Take Salt")
    wait(45s)
    expect readers_of(salt) == ["ann"] and tab.texts(css("tbody .status")) == ["On your pile"]
    expect not tab.has_text(css("body"), "has just been taken")
  })
}

test "a step back can be finished after the book's row has left the list" with test_tabs {
  play(() => {
    (ann, bo, salt) = (new_judge("ann"), new_judge("bo"), new_book("Salt", readers: 1))
    tab = ann.client.open_tab("/judges/{ann.id}")
    tab.click("Step back from Salt")
    bo.take_book(salt)
    expect becomes_true(15s, () => tab.count(css(".could-take")) == 0)
    tab.click(css("dialog button", text: "Step back"))
    expect tab.texts(css(".stepped-back .book-title")) == ["Salt"]
  })
}
