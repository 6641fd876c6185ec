type CircleSize = Int where 1 <= it <= 30

fn distance(a: Point, b: Point) -> F64 {
  ((a.x - b.x) * (a.x - b.x) + (a.y - b.y) * (a.y - b.y)).sqrt()
}

test "islands stay on the map and apart, and so do their judges" (drawn: List<CircleSize>) {
  sizes = drawn.first_items(12).map(size => Int(size))
  layout = lay_out(sizes, each(340.0, 620.0))
  expect layout.islands.map(it => Int(it.seats.size)) == sizes
  for i, one in layout.islands {
    expect one.radius <= one.center.x <= layout.width - one.radius
    expect one.radius <= one.center.y <= layout.height - one.radius
    expect layout.islands[..i].all(
      other => distance(one.center, other.center) > one.radius + other.radius
    )
    for j, seat in one.seats {
      expect distance(seat, one.center) < one.radius - 40.0
      expect one.seats[..j].all(other => distance(seat, other) > 80.0)
    }
  }
}
