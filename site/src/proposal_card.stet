// One exchange: what would move, what it would do to each load, and the viewer's buttons.
import calls { Seen }
import icons { Icon }
import widgets/dialog
import widgets/toasts
import ../../src/details { Edition }
import ../../src/exchange { Exchange }
import ../../src/exchanges { Choice, Party, Proposal, ShownMove, Stage }
import ../../src/offers
import ./book_parts { BookLink }
import ./loads { LimitNote, tint }

pub view ProposalCard(proposal: Proposal, is_previewed: Bool, on.point) {
  live decision = calls.deciding_on(proposal.editions)

  <article
    class="card stack proposal"
    class.previewed={is_previewed}
    tabindex="-1"
    on.pointerenter={on.point()}
    on.focusin={on.point()}
  >
    <div class="row">
      <h3>{headline(proposal)}</h3>
      match proposal.stage {
        :suggested => {}
        :offered(by) => <span class="badge warning end">"Proposed by {by}"</span>
        :declined(by, _) => <span class="badge end">"Declined by {by}"</span>
      }
    </div>
    for move in proposal.moves key move.book.id {
      <MoveRow move={move} lead_in={lead_in(proposal.stage, proposal.is_blocked)}/>
    }
    if proposal.stage is :declined(by, true) {
      <p class="muted">"{by} has declined this book, whoever it would come from."</p>
    }
    if proposal.is_blocked {
      <p class="muted">"This exchange can't be made now, but the refusal still stands."</p>
    } else {
      <ul class="parties">
        for party in proposal.parties key party.judge.id { <PartyLoad party={party}/> }
      </ul>
    }
    if not proposal.choices.is_empty() {
      <div class="row">
        for choice in proposal.choices key label(choice, proposal.stage) {
          <button
            class="small"
            class.primary={choice is :agree(_) | :propose and is_previewed}
            class.ghost={choice is :decline | :make_now | :take_back}
            on.click={await choose(choice, proposal.exchange, @decision.seen)}
          >
            {label(choice, proposal.stage)}
          </button>
        }
      </div>
    }
  </article>
}

fn headline(proposal: Proposal) -> Text {
  taker = proposal.moves[0].taker
  giver = proposal.moves[0].giver else return "{taker.name} takes a free place"
  if proposal.exchange is :swap(_, _, _, _) {
    "{giver.name} and {taker.name} swap books"
  } else {
    "{giver.name} hands a book to {taker.name}"
  }
}

table lead_in(stage: Stage, is_blocked: Bool) -> Str {
  _               | true  => "Would have gone to "
  :declined(_, _) | false => "Would go to "
  _               | false => "Goes to "
}

view MoveRow(move: ShownMove, lead_in: Str) {
  <div class="move">
    <BookLink book={move.book} shows_pages={true}/>
    <p>
      {lead_in}
      <strong>{move.taker.name}</strong>
      if not move.partners.is_empty() {
        ", to read with {move.partners.map(partner => copy partner.name).join(" and ")}"
      }
    </p>
  </div>
}

view PartyLoad(party: Party) {
  <li class="tint-{tint(party.circle)}">
    <span class="load-change">
      "{party.judge.name}: {party.pages_now.with_commas()} → {party.pages_after.with_commas()} pages"
    </span>
    <LimitNote limit={party.limit} pages={party.pages_after}/>
    if party.has_agreed {
      <span class="badge success"><Icon name={icons.check}/>"Agreed"</span>
    }
  </li>
}

table label(choice: Choice, stage: Stage) -> Str {
  :agree(true)  | :suggested      => "Take it"
  :agree(false) | :suggested      => "Propose"
  :agree(_)     | _               => "Agree"
  :decline      | _               => "Decline"
  :propose      | _               => "Put it to them"
  :make_now     | _               => "Make it now"
  :take_back    | :declined(_, _) => "Reconsider"
  :take_back    | _               => "Withdraw"
}

fn choose(choice: Choice, exchange: Exchange, seen: Seen<List<Edition>>) {
  match choice {
    :agree(_) => match await Server.offers.agree(exchange, seen) {
      :made => toasts.show("That's done, and two circles are joined.", kind: :success)
      :waiting => toasts.show("You've agreed. It now waits for the other judge.")
    }
    :decline => await Server.offers.decline(exchange)
    :propose => await Server.offers.propose(exchange)
    :make_now => {
      detail = "The piles will change without waiting for the judges to agree."
      if await dialog.confirm("Make this exchange now?", detail, accept: "Make it") {
        await Server.offers.make_now(exchange)
      }
    }
    :take_back => await Server.offers.take_back(exchange)
  }
}
