// The curves that join a tile's edges. A tile is 100 units wide, with (0, 0) at its center and y
// pointing down. A curve meets a side at its middle and at a right angle, so it runs on smoothly
// into the next tile however either is turned.
import vectors { Vec2, vec2 }
import ./tile { Edge, Side, Tile }

pub type Point = Vec2<F64>

// A cubic Bézier curve.
pub data Curve { start: Point, leaving: Point, arriving: Point, end: Point }

// All that one type of edge draws on a tile. `tip` is where it stops, if it has no side to go to.
pub data Figure { edge: Edge, curves: List<Curve>, tip: Point? }

pub fn Curve.point(self, t: F64) -> Point {
  middle = @leaving.mix(@arriving, t)
  @start.mix(@leaving, t).mix(middle, t).mix(middle.mix(@arriving.mix(@end, t), t), t)
}

// The direction of travel, in radians clockwise from the right.
pub fn Curve.heading(self, t: F64) -> F64 {
  step = @point(t + 0.001) - @point(t - 0.001)
  step.y.atan2(step.x)
}

// Points along the figure's curves, close enough together to stand for them.
pub fn Figure.samples(self) -> List<Point> {
  @curves.flat_map(curve => List.filled_by(33, i => curve.point(F64(i) / 32.0)))
}

// Each shape starts at the top, and has three more points for each of its curves.
type Shape = [(F64, F64)]

const bend: Shape = [(0.0, -50.0), (0.0, -22.4), (22.4, 0.0), (50.0, 0.0)]

const wave: Shape = [
  (0.0, -50.0),
  (0.0, -38.0),
  (6.0, -33.0),
  (6.0, -20.0),
  (6.0, -5.0),
  (-6.0, 5.0),
  (-6.0, 20.0),
  (-6.0, 33.0),
  (0.0, 38.0),
  (0.0, 50.0),
]

// A loose end with the tile to itself.
const spiral: Shape = [
  (0.0, -50.0),
  (0.0, -26.0),
  (27.0, -24.0),
  (27.0, 3.0),
  (27.0, 19.0),
  (15.0, 30.0),
  (0.0, 30.0),
  (-15.0, 30.0),
  (-25.0, 20.0),
  (-25.0, 7.0),
  (-25.0, -10.0),
  (-5.0, -14.0),
  (0.0, 2.0),
]

// A loose end that has to leave room for other figures.
const stub: Shape = [(0.0, -50.0), (0.0, -43.0), (0.0, -36.0), (0.0, -29.0)]

pub fn figures(mold: Tile) -> List<Figure> {
  Edge.all
    .filter(edge => edge != :blank and mold.count_of(edge) > 0)
    .map(edge => figure(mold, edge))
}

fn figure(mold: Tile, edge: Edge) -> Figure {
  sides = mold.sides_with(edge)
  if sides is [only] {
    curves = place(if mold.count_of(:blank) == 3 { spiral } else { stub }, only)
    return Figure { edge, curves, tip: curves[curves.size - 1].end }
  }

  if sides is [first, second] and second == first.opposite {
    return Figure { edge, curves: place(wave, first), tip: none }
  }

  // One bend turns a corner, two make a fork, and four make a star.
  corners = sides.filter(side => mold.edge(side.clockwise) == edge)
  Figure { edge, curves: corners.flat_map(side => place(bend, side)), tip: none }
}

// The shape's curves, turned so that they start at this side.
fn place(shape: Shape, side: Side) -> List<Curve> {
  points = shape.map(((x, y)) => match side {
    :top => vec2(x, y)
    :right => vec2(-y, x)
    :bottom => vec2(-x, -y)
    :left => vec2(y, -x)
  })

  List.filled_by(points.size / 3, i => Curve {
    start: points[3 * i],
    leaving: points[3 * i + 1],
    arriving: points[3 * i + 2],
    end: points[3 * i + 3],
  })
}
