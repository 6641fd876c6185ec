import tasks
import server/scenarios { kill, start }
import ./account { signed_in }
import ./helpers { new_book, new_judge, readers_of }
import ./main { play }
import ./panel
import ./step_backs

with scenarios

test "five judges race for a book's last place, and exactly one gets it" {
  play(() => {
    simulate(only: [], () => {
      salt = new_book("Salt", read_by: [new_judge("ann")])
      rivals = ["bo", "cy", "di", "ed", "flo"].map(name => new_judge(name))
      replies = tasks.map_index(rivals.size, i => {
        rivals[i].client.post_call(Server.piles.add(salt, rivals[i].id))
      })

      expect replies.count(reply => reply.status() == 200) == 1
      expect replies.count(reply => reply.contains("has just been taken")) == 4
      expect readers_of(salt).size == 2
    })
  })
}

test "a judge who takes a book twice holds one place, which is free again once they put it back" {
  play(() => {
    (ann, bo) = (new_judge("ann"), new_judge("bo"))
    salt = new_book("Salt", readers: 1, read_by: [copy ann, copy ann])
    expect readers_of(salt) == ["ann"]
    ann.put_back(salt)
    bo.take_book(salt)
    expect readers_of(salt) == ["bo"]
  })
}

test "the chair can change a judge's pile, but another judge can't" {
  play(() => {
    (chair, ann, bo) = (signed_in("chair"), new_judge("ann"), new_judge("bo"))
    salt = new_book("Salt")
    expect bo.client.send(Server.piles.add(salt, ann.id)) fails e and e.kind is :forbidden
    chair.send(Server.piles.add(salt, ann.id))
    expect bo.client.send(Server.piles.remove(salt, ann.id)) fails e and e.kind is :forbidden
    expect readers_of(salt) == ["ann"]
    chair.send(Server.piles.remove(salt, ann.id))
    expect readers_of(salt).is_empty()
  })
}

test "a chair who has no seat can't take a book or step back from one" {
  play(() => {
    (chair, salt) = (signed_in("chair"), new_book("Salt"))
    chair_id = chair.send(Server.account.me()).id
    expect chair.send(Server.piles.add(salt, chair_id)) fails e
      and e.message.contains("Only a judge")
    expect chair.send(Server.step_backs.declare(salt, "")) fails e
      and e.message.contains("Only a judge")
    chair.send(Server.panel.seat(chair_id))
    chair.send(Server.piles.add(salt, chair_id))
  })
}

test "stepping back frees a place, and nobody can give it back until the judge undoes that" {
  play(() => {
    (chair, ann) = (signed_in("chair"), new_judge("ann"))
    salt = new_book("Salt", read_by: [copy ann])
    ann.step_back(salt)
    expect readers_of(salt).is_empty()
    kill()
    start([])
    expect ann.take_book(salt) fails e and e.message == "You have stepped back from “Salt”."
    expect chair.send(Server.piles.add(salt, ann.id)) fails e
      and e.message == "ann has stepped back from “Salt”."
    ann.client.send(Server.step_backs.undo(salt))
    ann.take_book(salt)
  })
}

test "a judge who steps back just as the chair assigns the book never ends up with it" {
  play(() => {
    simulate(only: [], () => {
      (chair, ann, salt) = (signed_in("chair"), new_judge("ann"), new_book("Salt"))
      _ = tasks.map_index(2, i => {
        if i == 0 {
          chair.post_call(Server.piles.add(salt, ann.id))
        } else {
          ann.client.post_call(Server.step_backs.declare(salt, ""))
        }
      })

      expect readers_of(salt).is_empty()
    })
  })
}

test "a judge who leaves the panel gives up their places, and their step backs wait for them" {
  play(() => {
    (chair, ann, bo) = (signed_in("chair"), new_judge("ann"), new_judge("bo"))
    (salt, fen) = (new_book("Salt", read_by: [copy ann, bo]), new_book("Fen"))
    ann.step_back(fen)
    chair.send(Server.panel.unseat(ann.id))
    expect readers_of(salt) == ["bo"]
    expect ann.take_book(salt) fails e and e.kind is :forbidden
    chair.send(Server.panel.seat(ann.id))
    expect ann.take_book(fen) fails e and e.message.contains("stepped back")
  })
}
