// Points and rectangles, in the poster's units. y runs down the page.

pub data Point { x: Int, y: Int }

// As SVG writes it in a path or a transform.
pub Point is Shown {
  fn text(self) -> Text { "{@x} {@y}" }
}

pub fn point(x: Int, y: Int) -> Point { Point { x, y } }

pub fn Point.moved(self, right: Int, down: Int) -> Point { point(@x + right, @y + down) }

pub data Rect { x: Int, y: Int, width: Int, height: Int }

pub fn rect(x: Int, y: Int, width: Int, height: Int) -> Rect { Rect { x, y, width, height } }

pub fn Rect.right(self) -> Int { @x + @width }

pub fn Rect.bottom(self) -> Int { @y + @height }

pub fn Rect.center(self) -> Point { point(@x + @width / 2, @y + @height / 2) }

pub fn Rect.grown(self, sideways: Int, upright: Int) -> Rect {
  rect(@x - sideways, @y - upright, @width + 2 * sideways, @height + 2 * upright)
}

// The box that reaches this far from its center, in each direction.
pub fn box_around(center: Point, sideways: Int, upright: Int) -> Rect {
  rect(center.x - sideways, center.y - upright, 2 * sideways, 2 * upright)
}

expect box_around(point(10, 20), 3, 4) == rect(7, 16, 6, 8)

pub fn Rect.holds(self, inner: Rect) -> Bool {
  @x <= inner.x and inner.right() <= @right() and @y <= inner.y and inner.bottom() <= @bottom()
}

pub fn Rect.overlaps(self, other: Rect) -> Bool {
  @x < other.right() and other.x < @right() and @y < other.bottom() and other.y < @bottom()
}

expect rect(0, 0, 9, 9).overlaps(rect(8, 8, 9, 9))
  and not rect(0, 0, 9, 9).overlaps(rect(9, 0, 9, 9))

expect rect(0, 0, 9, 9).holds(rect(0, 1, 9, 8)) and not rect(0, 0, 9, 9).holds(rect(0, 1, 9, 9))

// An SVG path that joins the points by straight lines.
pub fn polyline(points: [Point]) -> Text { "M" + points.map(each => "{each}").join("L") }
