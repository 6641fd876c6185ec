// The exchanges that would join circles, beside a map of the links that each would make.
import ../../src/exchanges { Exchanges, Proposal }
import ../../src/overview
import ./circle_map { CircleMap }
import ./layout { Shell }
import ./proposal_card { ProposalCard }

view ExchangesScreen() at "/exchanges" in Shell {
  live found = await Server.exchanges.list()
  live plan = await Server.overview.show()
  var pointed_at = ""
  live open = @found.offered + @found.suggested
  live previewed = copy (@open.first_where(it => it.id == @pointed_at) else @open.first())

  <title>"Exchanges"</title>
  <hgroup>
    <h1>"Exchanges"</h1>
    <p>"An exchange joins two circles. It's made once every judge in it has agreed."</p>
  </hgroup>
  <div class="exchange-columns">
    <div class="stack">
      if @open.is_empty() {
        <NothingToSuggest circle_count={@plan.circle_count} found={@found}/>
      }
      for (heading, proposals) in sections(@found) key heading {
        <h2>{heading}</h2>
        for proposal in proposals {
          <ProposalCard
            proposal={proposal}
            is_previewed={@previewed?.id == proposal.id}
            on.point={@pointed_at = proposal.id}
          />
        }
      }
    </div>
    if not @plan.judges.is_empty() {
      <figure class="card stack">
        <CircleMap judges={@plan.judges} links={@plan.links} new_links={new_links(@previewed)}/>
        if @previewed is not none {
          <figcaption class="muted">
            "The dotted lines are the links that the outlined exchange would make."
          </figcaption>
        }
      </figure>
    }
  </div>
}

fn sections(found: Exchanges) -> List<(Text, List<Proposal>)> {
  all: List<(Text, List<Proposal>)> = [
    ("On offer", found.offered),
    ("Suggested", found.suggested),
    ("Declined", found.declined),
  ]
  all.filter(((_, proposals)) => not proposals.is_empty())
}

fn new_links(proposal: Proposal?) -> List<(Text, Text)> {
  shown = proposal else return []
  shown.moves.flat_map(move => move.partners.map(partner => (copy move.taker.id, copy partner.id)))
}

view NothingToSuggest(circle_count: Int, found: Exchanges) {
  <p class="empty">
    <span>
      if circle_count <= 1 {
        "No exchange is needed, since no circle reads apart from the rest."
      } else {
        if found.is_held_by_limits {
          "The judges' limits leave no exchange to suggest. One would join these circles if a limit were raised. "
        } else if found.is_all_declined {
          "Every exchange that would join these circles has been declined. "
        } else {
          "No exchange would join these circles as the piles stand. "
        }
        match found.advice {
          some(:share_unread(book)) => {
            "Nobody has taken " <a href="/books/{book.id}">{book.details.title}</a>
            ", so judges from two circles could read that together."
          }
          some(:add_a_place(book)) => {
            "One would if the chair asked for another reader on "
            <a href="/books/{book.id}">{book.details.title}</a> "."
          }
          none => if not found.is_all_declined and not found.is_held_by_limits {
            "They need a book that judges from two circles are free to read together."
          }
        }
      }
    </span>
  </p>
}
