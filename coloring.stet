// Fisk's argument: color the corners so that each triangle has all three colors. Lamps at the
// corners of any one color then light every triangle.

import ./mesh { Mesh }

type Color = red | green | blue

// The corners that have the rarest color.
pub fn smallest_class(mesh: Mesh) -> List<Int> {
  claim 3 * result.size <= mesh.corners.size
  claim every color: Color { result.size <= color_corners(mesh).count_of(color) }

  var red = List<Int>(), green = List<Int>(), blue = List<Int>()
  colors = color_corners(mesh)
  for corner, color in colors {
    invariant red.size + green.size + blue.size == corner
    invariant red.size == colors[..corner].count_of(:red)
    invariant green.size == colors[..corner].count_of(:green)
    invariant blue.size == colors[..corner].count_of(:blue)

    match color {
      :red => red.push(corner)
      :green => green.push(corner)
      :blue => blue.push(corner)
    }
  }

  if red.size <= min(green.size, blue.size) {
    red
  } else if green.size <= blue.size {
    green
  } else {
    blue
  }
}

// Puts the ears back, last first. Each one's base is then already colored, which decides its tip.
fn color_corners(mesh: Mesh) -> List<Color> {
  claim result.size == mesh.corners.size

  // The last ear's base is the wall between the last corner and the first.
  var colors = List.filled(mesh.corners.size, Color.red)
  colors[0] = :green
  for cell in reverse mesh.cells {
    [start, tip, end] = cell.corners
    colors[tip] = third(colors[start], colors[end])
  }

  colors
}

fn third(one: Color, other: Color) -> Color {
  require one != other
  claim result != one and result != other

  if one != :red and other != :red {
    :red
  } else if one != :green and other != :green {
    :green
  } else {
    :blue
  }
}
