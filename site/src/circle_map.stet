// A drawing of the judges, with a line between each two who share a book.
import router
import unicode
import ../../src/overview { JudgeLoad, Link }
import ./loads { tint }
import ./map_layout { Point }

// With more links than this, their counts would crowd the map, so they show only for one judge.
const most_labeled_links = 12

var is_narrow = on_a_phone()

fn on_a_phone() -> Bool { Window.size().0 < 600 }

task follow_width {
  loop {
    await Window.wait_for(["resize"])
    @is_narrow = on_a_phone()
  }
}

// `new_links` has the ids of the judges whom an exchange would link.
pub view CircleMap(judges: List<JudgeLoad>, links: List<Link>, new_links: List<(Text, Text)> = []) {
  var pointed_at: Text? = none
  live circles = judges.group_by(judge => judge.circle).values()
  live layout =
    map_layout.lay_out(@circles.map(it => Int(it.size)), if @is_narrow { 340.0 } else { 620.0 })
  live names = Map.of(judges, judge => (copy judge.id, copy judge.name))
  live seats = seats_by_id(@circles, @layout)

  <svg
    class="map"
    viewBox="0 0 {@layout.width} {@layout.height}"
    role="group"
    aria-label="Judges, linked by the books they share"
  >
    for i, island in @layout.islands key i {
      <circle
        class="island tint-{tint(i + 1)}"
        cx={island.center.x}
        cy={island.center.y}
        r={island.radius}
      />
    }
    for link in links key "{link.one.id} {link.other.id}" {
      is_pointed_at = @pointed_at == link.one.id or @pointed_at == link.other.id
      <LinkLine
        link={link}
        from={@seats[link.one.id]}
        to={@seats[link.other.id]}
        is_faint={@pointed_at is not none and not is_pointed_at}
        shows_count={is_pointed_at or links.size <= most_labeled_links}
      />
    }
    for (one, other) in new_links key "{one} {other}" {
      // These come from another query, which may not have caught up with a change to the panel.
      (some(from), some(to)) = (@seats.get(one), @seats.get(other)) else continue
      <path
        class="new-tie"
        role="img"
        aria-label="Would link {@names[one]} and {@names[other]}"
        d={arc(from, to)}
      />
    }
    for judge in judges {
      <JudgeDot
        judge={judge}
        seat={@seats[judge.id]}
        island_center={@layout.islands[judge.circle - 1].center}
        on.point={@pointed_at = value}
      />
    }
  </svg>
}

fn seats_by_id(circles: [List<JudgeLoad>], layout: map_layout.MapLayout) -> Map<Text, Point> {
  var seats = Map<Text, Point>()
  for i, circle in circles {
    for j, judge in circle { seats[judge.id] = layout.islands[i].seats[j] }
  }

  seats
}

// A straight line might run through a third judge, and look like two links.
fn arc(from: Point, to: Point) -> Text {
  middle = from.toward(to, 0.5)
  bend = Point { x: middle.x + (to.y - from.y) / 4.0, y: middle.y - (to.x - from.x) / 4.0 }
  "M {from.x} {from.y} Q {bend.x} {bend.y} {to.x} {to.y}"
}

view LinkLine(link: Link, from: Point, to: Point, is_faint: Bool, shows_count: Bool) {
  // This is off center, where two lines that cross would both have their counts.
  live label = from.toward(to, 0.42)
  live words = describe(link)

  <g
    class="tie tint-{tint(link.circle)}"
    class.faint={is_faint}
    role="img"
    aria-label={@words}
    data-tip={@words}
  >
    <line x1={from.x} y1={from.y} x2={to.x} y2={to.y} stroke-width={1 + min(link.book_count, 7)}/>
    if shows_count {
      <circle cx={@label.x} cy={@label.y} r="10"/>
      <text x={@label.x} y={@label.y}>"{link.book_count}"</text>
    }
  </g>
}

fn describe(link: Link) -> Text {
  unnamed = link.book_count - link.titles.size
  more = if unnamed > 0 { " and {unnamed} more" } else { "" }
  "{link.one.name} and {link.other.name} share {link.titles.join(", ")}{more}"
}

// A name goes on the side of its dot that faces away from the links.
view JudgeDot(judge: JudgeLoad, seat: Point, island_center: Point, on.point: Text?) {
  live name_x = island_center.toward(seat, 1.12).x
  live name_y = if seat.y < island_center.y - 1.0 { seat.y - 32.0 } else { seat.y + 33.0 }

  <g
    class="dot tint-{tint(judge.circle)}"
    role="link"
    tabindex="0"
    aria-label="{judge.name}, in circle {judge.circle}"
    on.click={router.push("/judges/{judge.id}")}
    on.keydown.enter={router.push("/judges/{judge.id}")}
    on.pointerenter={on.point(judge.id)}
    on.pointerleave={on.point(none)}
    on.focus={on.point(judge.id)}
    on.blur={on.point(none)}
  >
    <circle cx={seat.x} cy={seat.y} r="20"/>
    <text class="initials" x={seat.x} y={seat.y}>{initials(judge.name)}</text>
    <text class="name" x={@name_x} y={@name_y}>{shortened(judge.name)}</text>
  </g>
}

fn initials(name: Str) -> Text {
  var letters = ""
  for word in name.words().list().first_items(2) { letters.add(first_letters(word, 1)) }
  unicode.upper(letters)
}

fn shortened(name: Str) -> Text {
  first_word = name.trim().cut(' ').0
  if first_word.char_count() <= 12 { first_word } else { "{first_letters(first_word, 11)}…" }
}

fn first_letters(text: Str, count: Int) -> Text {
  var letters = ""
  for letter in text.chars {
    if letters.char_count() < count { letters.push_char(letter) }
  }

  letters
}
