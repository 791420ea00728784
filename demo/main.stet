// Lights a room whose corners are the arguments, each written as X,Y. The word `pillar` comes
// before each pillar's corners, after the outline's. With no corners, it lights a gallery. It lists
// the lamps, or with --svg as the first argument, draws them.

import lamps { Lamp, Point, Region, Room }
import ./picture

const gallery = "0,0 9,0 9,3 12,3 12,0 20,0 20,8 17,8 17,4 15,6 15,12 19,12 19,15 8,15 8,12 12,12 12,6 6,8 5,14 0,14 3,6"

fn parse_corner(word: Str) -> Point? {
  (x, y) = word.cut(',')
  Point { x: try x.to_int(), y: try (try y).to_int() }
}

fn print_plan(placed: [Lamp], region: Region?) {
  for lamp in placed {
    Console.print("A lamp at {lamp.position} lights:")
    for triangle in lamp.triangles { Console.print("  {triangle.a} {triangle.b} {triangle.c}") }
  }

  if region is some(found) {
    corners = found.corners().map(corner => "{corner}").join(" ")
    Console.print("One lamp would do anywhere in: {corners}")
  } else {
    Console.print("No single lamp would do.")
  }
}

fn main() -> u8 {
  var words: List<Text> = Env.args().map(argument => "{argument}")
  wants_picture = words.first() == "--svg"
  if wants_picture { words.remove(0) }
  if words.is_empty() { words = gallery.words().map(word => "{word}") }

  var rings: List<List<Point>> = [[]]  // The outline, and then each pillar.
  for word in words {
    if word == "pillar" {
      rings.push([])
      continue
    }

    corner = parse_corner(word) else {
      Log.line("{word} isn't a corner, such as 3,-4")
      return 2
    }

    rings[rings.size - 1].push(corner)
  }

  room = Room.with_pillars(rings[0], rings[1..]) catch problem {
    Log.line("that isn't a room: {problem}")
    return 1
  }

  placed = lamps.place(room)
  region = lamps.single_lamp_region(room)
  if wants_picture {
    Console.print(picture.draw(room, placed, region).text())
  } else {
    print_plan(placed, region)
  }

  0
}
