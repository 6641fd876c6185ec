// A bar for the pages on each judge's pile, against an even share.
import ../../src/overview { JudgeLoad }
import ../../src/plan { Limit }

// The colors repeat after the eighth circle, and the map still keeps those apart.
pub fn tint(circle: Int) -> Int { (circle - 1).floor_mod(8) }

pub view Loads(judges: List<JudgeLoad>, limits: Map<Text, Limit>, even_share: Int, my_id: Str) {
  live scale = max(1, max(even_share, judges.map(judge => judge.pages).max() else 0))

  <div class="card stack">
    <hgroup>
      <h2>"Everyone's load"</h2>
      <p>"The line marks an even share, which is {even_share.with_noun("page", "pages")}."</p>
    </hgroup>
    <ul class="loads">
      for judge in judges.sorted_by(it => (it.circle, -it.pages)) {
        <li class="tint-{tint(judge.circle)}">
          <a class="name" href="/judges/{judge.id}">
            {judge.name} if judge.id == my_id { <small>" (you)"</small> }
          </a>
          <span class="figures">
            "{judge.book_count.with_noun("book", "books")}, {judge.pages.with_noun("page", "pages")}"
          </span>
          <div class="track" aria-hidden="true">
            <div class="bar" style.width="{judge.pages * 100 / @scale}%"></div>
            <div class="share" style.inset-inline-start="{even_share * 100 / @scale}%"></div>
          </div>
          <LimitNote limit={copy limits.get(judge.id)} pages={judge.pages}/>
        </li>
      }
    </ul>
  </div>
}

// A judge's limit, if they have one, and how far a load of `pages` is over it.
pub view LimitNote(limit: Limit?, pages: Int) {
  most = limit else return

  <small class="limit">
    "Limit {most.with_commas()}"
    if pages > most {
      ", " <strong class="danger">"{(pages - most).with_noun("page", "pages")} over"</strong>
    }
  </small>
}
