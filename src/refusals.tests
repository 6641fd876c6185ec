// A judge has to say no just once.
import calls { Seen }
import test_tabs { css }
import server/scenarios { kill, start }
import ./exchange { Exchange }
import ./helpers { split_prize }
import ./main { play }
import ./offers
import ./overview
import ./panel
import ./piles
import ./settling
import ./step_backs

with scenarios, test_tabs

test "a refusal outlasts a tick that's cleared, and a restart" {
  play(() => {
    it = split_prize()
    from_ann = it.salt_to_cat(it.ann)
    _ = it.ann.agree(from_ann)
    it.cat.decline(from_ann)
    for is_finished in [true, false] {
      it.ann.client.send(Server.piles.set_finished(it.salt, is_finished))
    }

    kill()
    start([])
    expect it.cat.refusals() == [copy from_ann]
    expect it.chair.send(Server.offers.make_now(from_ann)) fails e
      and e.message.starts_with("cat has declined")

    it.cat.take_back(from_ann)
    it.chair.send(Server.offers.make_now(from_ann))
    expect it.loads() == [200, 300, 800, 700] and it.chair.send(Server.overview.show()).is_complete
  })
}

test "declining to hand a book over outlasts its taker's step back, and covers just that exchange" {
  play(() => {
    it = split_prize()
    from_ann = it.salt_to_cat(it.ann)
    it.ann.decline(from_ann)
    it.cat.step_back(it.salt)
    expect it.ann.refusals() == [copy from_ann]

    it.cat.client.send(Server.step_backs.undo(it.salt))
    expect it.chair.send(Server.offers.make_now(from_ann)) fails e
      and e.message == "ann has declined that exchange."
    it.chair.send(Server.offers.make_now(it.salt_to_cat(it.ben)))
    expect it.loads() == [300, 200, 800, 700]
  })
}

test "a judge can find a refusal in a settled plan, and take it back" {
  play(() => {
    it = split_prize()
    it.cat.decline(it.salt_to_cat(it.ann))
    tide_to_dev = Exchange.hand_over(it.tide, it.ann.id, it.dev.id)
    expect it.ann.agree(tide_to_dev) is :waiting and it.dev.agree(tide_to_dev) is :made
    it.chair.send(Server.settling.settle(Seen.of(it.chair.send(Server.overview.show()).judges)))

    tab = it.cat.client.open_tab("/exchanges")
    expect tab.is_visible("Declined by cat") and tab.count(css(".load-change")) == 0
    tab.click("Reconsider")
    expect it.cat.refusals().is_empty() and it.chair.send(Server.overview.show()).is_settled
  })
}
