import random

test "a lineup agrees with a plain list" (seed: Int) {
  var rng = random.new(seed)
  limit = 1 + rng.below(4)
  var lineup = Lineup(limit), walls = List<Int>(), cursor = 0

  // It tends to grow at first, and then to shrink until it's empty.
  for step in 0..300 {
    if rng.below(3) == 0 {
      cursor = rng.below(walls.size + 1)
      lineup.move_above(wall => walls[..cursor].has(wall))
    } else if rng.below(300) > step + 60 {
      walls.insert(cursor, step)
      cursor += 1
      lineup.insert_below(step)
    } else if cursor < walls.size {
      walls.remove(cursor)
      lineup.remove_above()
    }

    expect lineup.below() == walls.get(cursor - 1) and lineup.above() == walls.get(cursor)
    expect lineup.blocks.flat_map(block => block) == walls
    expect lineup.blocks.all(block => block.size <= limit)
  }
}
