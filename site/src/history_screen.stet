// What has happened to the plan, newest first.
import widgets/relative_time { RelativeTime }
import ../../src/history { ShownEvent }
import ./layout { Shell }

view HistoryScreen(before: Text? = none) at "/history" in Shell {
  live page = await Server.history.list(before)

  <title>"History"</title>
  <h1>"History"</h1>
  <Events events={@page.events}/>
  <nav class="row">
    if before is not none { <a href="/history">"Newest changes"</a> }
    if @page.next is some(next) {
      <a href="/history?before={next}" class="end">"Older changes"</a>
    }
  </nav>
}

pub view Events(events: List<ShownEvent>) {
  if events.is_empty() { <p class="empty">"Nothing has happened yet."</p> }
  <ul class="list events">
    for happened in events {
      <li><p>{happened.text}</p><RelativeTime at={happened.at} is_past={true} class="muted"/></li>
    }
  </ul>
}
