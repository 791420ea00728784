// Fisk's argument: color the corners so that each triangle has all three colors. Lamps at the
// corners of any one color then light every triangle.

import ./mesh { Mesh }

type Color = red | green | blue

// The corners that have the rarest color.
pub fn smallest_class(mesh: Mesh) -> List<Int> {
  claim 3 * result.size <= mesh.corners.size
  claim every color: Color { result.size <= color_corners(mesh).count_of(color) }

  var red = List<Int>(), green = List<Int>(), blue = List<Int>()
  colors = color_corners(mesh)
  for corner, color in colors {
    invariant red.size + green.size + blue.size == corner
    invariant red.size == colors[..corner].count_of(:red)
    invariant green.size == colors[..corner].count_of(:green)
    invariant blue.size == colors[..corner].count_of(:blue)

    match color {
      :red => red.push(corner)
      :green => green.push(corner)
      :blue => blue.push(corner)
    }
  }

  if red.size <= min(green.size, blue.size) {
    red
  } else if green.size <= blue.size {
    green
  } else {
    blue
  }
}

// Puts the ears back, last first. Each one's base is then already colored, which decides its tip.
fn color_corners(mesh: Mesh) -> List<Color> {
  claim result.size == mesh.corners.size

  // The last ear's base is the wall between the last corner and the first.
  var colors = List.filled(mesh.corners.size, Color.red)
  colors[0] = :green
  for cell in reverse mesh.cells {
    [start, tip, end] = cell.corners
    colors[tip] = third(colors[start], colors[end])
  }

  colors
}

// The same for a room with pillars. Colors spread from each cell to its neighbors, and needn't
// agree where they meet again behind a pillar. So a corner may have several, but each cell after
// the first adds just one corner to one class.
pub fn smallest_class_round_pillars(mesh: Mesh) -> List<Int> {
  var classes = List.filled(3, List<Int>())
  for color, corner in mesh.cells[0].corners { classes[color].push(corner) }

  // For each cell that's been reached, its corners in the order of their colors.
  var by_color = List<[Int; 3]?>.filled(mesh.cells.size, none), waiting: List<Int> = [0]
  by_color[0] = mesh.cells[0].corners
  while waiting.pop() is some(cell) {
    for neighbor in mesh.cells[cell].neighbors {
      beyond = neighbor else continue
      if by_color[beyond] is not none { continue }

      // The new corner takes the color of the one that's left behind.
      var corners = by_color[cell] else panic("the cell was reached")
      color = place_of_unshared(corners, mesh.cells[beyond].corners)
      corners[color] =
        mesh.cells[beyond].corners[place_of_unshared(mesh.cells[beyond].corners, corners)]
      classes[color].push(corners[color])
      by_color[beyond] = corners
      waiting.push(beyond)
    }
  }

  classes.min_by(class => class.size) else panic("there are three classes")
}

fn place_of_unshared(corners: [Int; 3], others: [Int; 3]) -> Int {
  corners.find_where(corner => not others.has(corner)) else panic("neighbors share just one side")
}

fn third(one: Color, other: Color) -> Color {
  require one != other
  claim result != one and result != other

  if one != :red and other != :red {
    :red
  } else if one != :green and other != :green {
    :green
  } else {
    :blue
  }
}
