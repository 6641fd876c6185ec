// Where things go on the map. Each circle is an island with its judges in a ring, and the islands
// fill rows as words fill lines.

pub data Point { x: F64, y: F64 }
pub data Island { center: Point, radius: F64, seats: List<Point> }
pub data MapLayout { width: F64, height: F64, islands: List<Island> }

const shore = 58.0  // The room around a ring, for its judges' names.
const gap = 14.0
const full_turn = 6.283185307179586

// `sizes` has the number of judges in each circle. The map is only wider than `least_width` if one
// island needs that.
pub fn lay_out(sizes: [Int], least_width: F64) -> MapLayout {
  var layout = MapLayout { width: least_width, height: 0.0, islands: [] }
  for size in sizes { layout.width = max(layout.width, span(size)) }

  for row in rows(sizes, layout.width) {
    row_height = span(row.max() else panic("a row has an island"))
    var left = (layout.width - row.sum(span)) / 2.0
    for size in row {
      center = Point { x: left + span(size) / 2.0, y: layout.height + row_height / 2.0 }
      layout.islands.push(island(center, size))
      left += span(size)
    }

    layout.height += row_height
  }

  layout
}

// The point that's `share` of the way from this one to `other`.
pub fn Point.toward(self, other: Point, share: F64) -> Point {
  Point { x: @x + (other.x - @x) * share, y: @y + (other.y - @y) * share }
}

fn ring_radius(size: Int) -> F64 {
  if size <= 1 { 0.0 } else { 14.0 + 18.0 * F64(size) }
}

fn span(size: Int) -> F64 { 2.0 * (ring_radius(size) + shore) + gap }

fn rows(sizes: [Int], width: F64) -> List<List<Int>> {
  var rows = List<List<Int>>()
  for size in sizes {
    if edit rows.last() is some(row) and row.sum(span) + span(size) <= width {
      row.push(size)
    } else {
      rows.push([size])
    }
  }

  rows
}

// The judges go clockwise, and the first two are either side of the top.
fn island(center: Point, size: Int) -> Island {
  ring = ring_radius(size)
  seats = List.filled_by(size, i => {
    angle = full_turn * (F64(i) - 0.5) / F64(size)
    Point { x: center.x + ring * angle.sin(), y: center.y - ring * angle.cos() }
  })

  Island { center, radius: ring + shore, seats }
}
