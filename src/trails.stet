// Draws a trail of smoke: a ribbon that swells and thins, with two threads twining round it.
import math { pi }
import ./piece { Piece }
import ./shapes { Point }

pub const tint = "#f1f4fb"

const samples_per_span = 9

data Spot { x: F64, y: F64 }

fn Spot.text(self) -> Text { "{@x.to_fixed(1)} {@y.to_fixed(1)}" }

pub fn draw(edit art: Piece, points: [Point], girth: Int) {
  require points.size >= 2

  spine = smooth(points)
  (half, turns) = (F64(girth) / 2.0, F64(points.size))
  one_side = beside(spine, along => half * swell(along, turns))
  other_side = beside(spine, along => -half * swell(along, turns + 2.0)).reversed()
  threads = [1.7, -1.2].map(sway => {
    path(
      beside(
        spine,
        along => sway * (half + 2.0) * (along * pi).sin().sqrt()
          * (along * pi * turns + sway).sin(),
      )
    )
  })

  art.draw("""
    <g fill="none" stroke="{tint}"><path d="{path(spine)}" stroke-width="{girth * 3 / 2}" opacity=".16"/><path d="{path(one_side + other_side)}z" fill="{tint}" fill-opacity=".85" stroke="#3a3450" stroke-width="1.3" stroke-opacity=".75"/><path d="{threads.join("")}" stroke-width="2" opacity=".85"/></g>
    """)
}

// For a room that's too busy for ribbons.
pub fn draw_thread(edit art: Piece, points: [Point]) {
  var curve = "M{points[0]}"
  for at in 1..points.size {
    (leave, arrive) = handles(points, at)
    curve.add("C{leave.text()} {arrive.text()} {points[at]}")
  }

  art.draw("""
    <path d="{curve}" fill="none" stroke="{tint}" stroke-width="4" opacity=".6"/>
    """)
}

// From about 0 at each end to about 1 in the middle, with ripples.
fn swell(along: F64, ripples: F64) -> F64 {
  0.15 + (along * pi).sin() * (0.7 + 0.35 * (along * pi * ripples).cos())
}

// Samples a curve through the points, by Catmull and Rom's method.
fn smooth(points: [Point]) -> List<Spot> {
  var spine = List<Spot>()
  for at in 1..points.size {
    (from, to) = (points[at - 1], points[at])
    (leave, arrive) = handles(points, at)
    for sample in (if at == 1 { 0 } else { 1 })..=samples_per_span {
      t = F64(sample) / F64(samples_per_span)
      spine.push(Spot {
        x: bezier(F64(from.x), leave.x, arrive.x, F64(to.x), t),
        y: bezier(F64(from.y), leave.y, arrive.y, F64(to.y), t),
      })
    }
  }

  spine
}

// The control points of the span that ends at this point.
fn handles(points: [Point], at: Size) -> (Spot, Spot) {
  (before, from) = (points[max(at - 2, 0)], points[at - 1])
  (to, after) = (points[at], points[min(at + 1, points.size - 1)])
  (handle(from, before, to), handle(to, after, from))
}

// A control point. Its length goes by its own span, so that a tight turn doesn't overshoot.
fn handle(at: Point, behind: Point, ahead: Point) -> Spot {
  (back, forth) = (direction(behind, at), direction(at, ahead))
  reach = F64(ahead.x - at.x).hypot(F64(ahead.y - at.y)) / 4.0
  Spot { x: F64(at.x) + (back.x + forth.x) * reach, y: F64(at.y) + (back.y + forth.y) * reach }
}

fn direction(from: Point, to: Point) -> Spot { unit(F64(to.x - from.x), F64(to.y - from.y)) }

fn unit(x: F64, y: F64) -> Spot {
  length = x.hypot(y)
  if length == 0.0 { Spot { x, y } } else { Spot { x: x / length, y: y / length } }
}

fn bezier(a: F64, b: F64, c: F64, d: F64, t: F64) -> F64 {
  u = 1.0 - t
  u * u * u * a + 3.0 * u * t * (u * b + t * c) + t * t * t * d
}

// A line that runs beside the spine. `offset` is given how far along it is, from 0 to under 1.
fn beside(spine: [Spot], offset: fn(F64) -> F64) -> List<Spot> {
  List.filled_by(spine.size, at => {
    (before, after) = (spine[max(at - 1, 0)], spine[min(at + 1, spine.size - 1)])
    heading = unit(after.x - before.x, after.y - before.y)
    distance = offset(F64(at) / F64(spine.size))
    Spot { x: spine[at].x - heading.y * distance, y: spine[at].y + heading.x * distance }
  })
}

fn path(spots: [Spot]) -> Text { "M" + spots.map(spot => spot.text()).join(" ") }

test "a trail that goes nowhere is still drawn with real numbers" {
  var art = Piece()
  draw(edit art, List.filled(3, shapes.point(5, 5)), 19)
  expect not art.svg(9, 9, "").lower_ascii().contains("nan ")
}
