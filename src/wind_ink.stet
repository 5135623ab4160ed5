// Draws the wind's arrows and whirls.
import markup
import ./arrows { Arrow }
import ./pen { path_through }
import ./whirls { Spin }
import ./wind_marks { Ring, WindMarks, whirl_radius }

// Two arrows that chase each other round a circle about the origin.
pub fn whirl_symbol(spin: Spin, radius: F64) -> Html {
  scale = radius / 20.0
  mirror = match spin {
    :clockwise => 1.0
    :counterclockwise => -1.0
  }

  path = "M-19.3 -5.2A20 20 0 0 1 17.3 -10m-0.5 -8.5l0.5 8.5l-8 -2.5"
    + "M19.3 5.2A20 20 0 0 1 -17.3 10m0.5 8.5l-0.5 -8.5l8 2.5"
  pen.cased("whirl", [path], transform: "scale({mirror * scale} {scale})")
}

fn whirl(ring: Ring) -> Html {
  center = ring.center.map(length => length.round_to(1))
  "<g transform='translate({center.x} {center.y})'>{whirl_symbol(ring.spin, whirl_radius)}</g>\n"
}

pub table Ink | class: Literal {
  pale        | "arrow pale"
  dark        | "arrow dark"
}

pub fn arrow(points: Arrow, ink: Ink) -> Html {
  tip = points[points.size - 1]
  back = (points[points.size - 2] - tip).normalize() else panic("an arrow doesn't stall")
  barb = back.perpendicular() * 3.6
  path =
    path_through(points) + path_through([tip + back * 7.0 + barb, tip, tip + back * 7.0 - barb])

  "{pen.cased(ink.class, [path])}\n"
}

pub fn draw(placed: WindMarks) -> Html {
  "{placed.shafts.map(shaft => arrow(shaft, :pale))}{placed.rings.map(whirl)}"
}
