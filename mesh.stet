// A room's triangles, and which of them are neighbors.

import ./ears { count_ears }
import ./geometry { Point, Triangle, turn }
import ./room { Room }

// A triangle by its corners' numbers, which run counterclockwise. Side i leads from corner i to the
// next, and `neighbors[i]` is the cell beyond it, or none at a wall.
pub data Cell { corners: [Int; 3], neighbors: [Int?; 3] }

// Each cell comes before its neighbor beyond side 2, and only the last has none there.
pub type Mesh {
  pub readonly corners: List<Point>,
  pub readonly cells: List<Cell>,
  pub readonly fans: List<List<Int>>,  // For each corner, the cells that have it.
}

// A corner that's not yet cut off, and the cell behind the side that leads to it.
data Step { corner: Int, behind: Int? }

// Walks along the walls, and on reaching each corner cuts off as many ears as the sweep counted.
pub fn Mesh.new(room: Room) -> Mesh {
  claim result.corners == room.corners

  corners = room.corners[..]
  ear_counts = count_ears(room)
  var cells = List<Cell>(), path = List<Step>()
  for corner in 0..corners.size {
    var step = Step { corner, behind: none }
    for _ in 0..ear_counts[corner] { step = cut_ear(corners, step, edit path, edit cells) }
    path.push(step)
  }

  if path.size != 2 { panic("the ears use up the room") }
  Mesh { corners, fans: fans_of(cells, corners.size), cells }
}

fn fans_of(cells: [Cell], corner_count: Size) -> List<List<Int>> {
  var fans = List.filled(corner_count, List<Int>())
  for number, cell in cells {
    for corner in cell.corners { fans[corner].push(number) }
  }

  fans
}

// Cuts off the path's last corner, and returns the step that now leads to the same corner as
// `step`.
fn cut_ear(corners: [Point], step: Step, edit path: List<Step>, edit cells: List<Cell>) -> Step {
  tip = path.pop() else panic("an ear has a tip")
  base = path.last() else panic("an ear has a base")
  if turn(corners[base.corner], corners[tip.corner], corners[step.corner]) != :left {
    panic("an ear runs counterclockwise")
  }

  ear = cells.size
  if tip.behind is some(cell) { cells[cell].neighbors[2] = ear }
  if step.behind is some(cell) { cells[cell].neighbors[2] = ear }
  cells.push(Cell {
    corners: [base.corner, tip.corner, step.corner],
    neighbors: [tip.behind, step.behind, none],
  })

  Step { corner: step.corner, behind: ear }
}

pub fn Mesh.triangles(self) -> List<Triangle> {
  @cells.map(cell => Triangle {
    a: @corners[cell.corners[0]],
    b: @corners[cell.corners[1]],
    c: @corners[cell.corners[2]],
  })
}
