// Draws a lit room as an SVG, with each lamp's triangles in that lamp's color, and solid pillars.

import lamps { Fraction, Lamp, Point, Position, Region, Room }
import markup

const picture_size = 800.0
const margin = 30.0

// Fits a room into the picture, with y pointing up.
data Frame { left: Int, bottom: Int, scale: F64, width: F64, height: F64 }

fn Frame.around(room: Room) -> Frame {
  xs = room.corners.map(corner => corner.x).sorted()
  ys = room.corners.map(corner => corner.y).sorted()
  width = F64(i128(xs[xs.size - 1]) - xs[0])
  height = F64(i128(ys[ys.size - 1]) - ys[0])
  scale = (picture_size - 2.0 * margin) / max(width, height)
  Frame {
    left: xs[0],
    bottom: ys[0],
    scale,
    width: width * scale + 2.0 * margin,
    height: height * scale + 2.0 * margin,
  }
}

// It subtracts before it rounds, since far from the origin a float can't tell corners apart.
fn distance(from: Int, to: Fraction) -> F64 {
  numerator = to.numerator.sub(to.denominator.mul_int(from))
  numerator.divide_to_float(to.denominator) else panic("a position is within a room")
}

fn Frame.x(self, position: Position) -> Text {
  (margin + distance(@left, position.x) * @scale).to_fixed(1)
}

fn Frame.y(self, position: Position) -> Text {
  (@height - margin - distance(@bottom, position.y) * @scale).to_fixed(1)
}

fn Frame.path(self, positions: [Position]) -> Text {
  "M" + positions.map(position => "{@x(position)},{@y(position)}").join(" ") + "Z"
}

fn Frame.outline(self, points: [Point]) -> Text { @path(points.map(point => Position.of(point))) }

pub fn draw(room: Room, placed: [Lamp], region: Region?) -> Html {
  frame = Frame.around(room)
  var floor = List<Html>(), bulbs = List<Html>()
  for number, lamp in placed {
    color = "hsl({(45 + 137 * number) % 360},85%,68%)"  // Steps of 137 degrees keep hues apart.
    path =
      lamp.triangles.map(triangle => frame.outline([triangle.a, triangle.b, triangle.c])).join("")
    floor.push("<path d='{path}' fill='{color}' fill-opacity='0.55' stroke='{color}'/>")
    bulbs.push("""
      <circle cx="{frame.x(lamp.position)}" cy="{frame.y(lamp.position)}" r="11" fill="{color}"/>
      """)
  }

  if region is some(found) {
    path = frame.path(found.corners())
    floor.push("<path d='{path}' fill='white' fill-opacity='0.5' stroke='white' stroke-width='2'/>")
  }

  pillars: List<Html> =
    room.pillars.map(pillar => "<path d='{frame.outline(pillar)}' fill='white'/>")

  """
    <svg xmlns="http://www.w3.org/2000/svg" viewBox="0 0 {frame.width.round()} {frame.height.round()}">
    <rect width="100%" height="100%" fill="#161a26"/>
    <g stroke-linejoin="round">{floor}</g>
    <g stroke="white" stroke-width="3" stroke-linejoin="round">
    <path d="{frame.outline(room.corners)}" fill="none"/>{pillars}{bulbs}
    </g>
    </svg>
    """
}
