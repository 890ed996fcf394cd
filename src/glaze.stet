// Paints a tile as SVG: its curves in each edge's colors, with their leaves, beads and flowers.
import markup
import vectors { vec2 }
import ./curves { Curve, Figure, Point }
import ./tile { Edge, Side, Tile }

const cream = "#f7f1e1"
const grout = "#ddd3bc"
const green = "#3f7048"
const light_green = "#6d9a58"
const cobalt = "#23468f"
const ochre = "#d49a2a"
const rust = "#b8482f"
const pink = "#e3a183"

const leaf_length = 21.0

data Stroke { color: Str, width: F64 }

// The strokes that are laid along an edge's curves, from the bottom up. A double stripe is a wide
// stroke with the ground color down its middle, so that it stays two clean lines where it forks.
fn strokes(edge: Edge) -> List<Stroke> {
  match edge {
    :blank => []
    :stem => [Stroke { color: green, width: 4.5 }]
    :stripe => [Stroke { color: cobalt, width: 15.0 }, Stroke { color: cream, width: 6.0 }]
    :beads => [Stroke { color: ochre, width: 2.0 }]
    :ribbon => [Stroke { color: rust, width: 11.0 }, Stroke { color: pink, width: 3.0 }]
  }
}

// The tile's picture, centered on (0, 0).
pub fn paint(mold: Tile) -> Html {
  figures = curves.figures(mold)
  layers = figures.map(figure => paint_figure(figure, figures, mold.head()))
  """
    <rect x="-50" y="-50" width="100" height="100" fill="{cream}" stroke="{grout}"/>{layers}
    """
}

fn paint_figure(figure: Figure, all_figures: [Figure], head: Side) -> Html {
  path = figure.curves.map(curve => path_data(curve)).join(" ")
  var parts = List<Html>()
  for stroke in strokes(figure.edge) {
    parts.push("""
      <path d="{path}" fill="none" stroke="{stroke.color}" stroke-width="{stroke.width}"/>
      """)
  }

  if figure.edge == :stem { parts.append(leaves(figure, all_figures)) }
  if figure.edge == :beads { parts.append(beads(figure)) }
  if figure.tip is some(tip) { parts.append(finial(figure.edge, tip, head)) }
  Html.join(parts)
}

fn path_data(curve: Curve) -> Text {
  "M{pair(curve.start)} C{pair(curve.leaving)} {pair(curve.arriving)} {pair(curve.end)}"
}

fn pair(point: Point) -> Text { "{point.x.to_fixed(1)},{point.y.to_fixed(1)}" }

fn disc(center: Point, radius: F64, color: Str) -> Html {
  """
    <circle cx="{center.x.to_fixed(1)}" cy="{center.y.to_fixed(1)}" r="{radius}" fill="{color}"/>
    """
}

fn toward(angle: F64, length: F64) -> Point { vec2(angle.cos(), angle.sin()).scale(length) }

// Leaves sprout on alternate sides of a stem, wherever there's room for one.
fn leaves(stem: Figure, all_figures: [Figure]) -> List<Html> {
  taken = all_figures.flat_map(figure => figure.samples())
  others =
    all_figures.filter(figure => figure.edge != stem.edge).flat_map(figure => figure.samples())
  tips = all_figures.filter_map(figure => figure.tip)
  var parts = List<Html>()
  for curve in stem.curves {
    for (t, lean) in [(0.3, -0.95), (0.55, 0.95)] {
      base = curve.point(t)
      angle = curve.heading(t) + lean
      point = base + toward(angle, leaf_length)
      middle = base.mix(point, 0.5)
      has_room = max(point.x.abs(), point.y.abs()) < 46.0
        and is_clear(point, taken, 11.0)
        and is_clear(middle, others, 12.0)
        and is_clear(point, tips, 17.0)
      if has_room { parts.push(leaf(base, angle)) }
    }
  }

  parts
}

fn is_clear(point: Point, obstacles: [Point], distance: F64) -> Bool {
  obstacles.all(obstacle => (obstacle - point).length() > distance)
}

fn leaf(base: Point, angle: F64) -> Html {
  point = base + toward(angle, leaf_length)
  one_side = base + toward(angle + 0.75, 0.68 * leaf_length)
  other_side = base + toward(angle - 0.75, 0.68 * leaf_length)
  path = "M{pair(base)} Q{pair(one_side)} {pair(point)} Q{pair(other_side)} {pair(base)}Z"
  """
    <path d="{path}" fill="{light_green}" stroke="{green}"/>
    """
}

// A longer curve gets more beads, and none is on a joint or under the finial.
fn beads(string: Figure) -> List<Html> {
  var centers = List<Point>()
  for curve in string.curves {
    count = ((curve.end - curve.start).length() / 17.0).round().to_int(1, 10)
      else panic("a curve is between 9 units and a tile long")
    for i in 0..count {
      center = curve.point((F64(i) + 0.5) / F64(count))
      if string.tip is some(tip) and (tip - center).length() < 14.0 { continue }

      // Where two strings of a fork run together, they share one bead.
      if centers.find_where(other => (other - center).length() < 8.0) is some(near) {
        centers[near] = centers[near].mix(center, 0.5)
      } else {
        centers.push(center)
      }
    }
  }

  centers.map(center => disc(center, 5.0, ochre))
}

// What a loose end finishes in.
fn finial(edge: Edge, tip: Point, head: Side) -> List<Html> {
  petals = List.filled_by(6, i => tip + toward(F64(90 * Int(head) + 60 * i).to_radians(), 7.0))
  match edge {
    :blank => []
    :stem => petals.map(petal => disc(petal, 4.2, rust)) + [disc(tip, 3.8, ochre)]
    :stripe => [disc(tip, 12.0, cobalt), disc(tip, 7.5, cream), disc(tip, 4.0, ochre)]
    :beads => [disc(tip, 9.0, ochre), disc(tip, 3.5, cream)]
    :ribbon => [disc(tip, 10.0, rust), disc(tip, 4.0, cream)]
  }
}
