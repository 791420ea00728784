// The eight ways to turn a room by right angles and to mirror it.

import lamps { Point }
import random

// A point's coordinates are multiplied by these signs, and then perhaps swapped.
pub table Facing              | x_sign: Int | y_sign: Int | swaps: Bool {
  unturned                    | 1           | 1           | false
  flipped_on_rising_diagonal  | 1           | 1           | true
  flipped_top_to_bottom       | 1           | -1          | false
  turned_left                 | 1           | -1          | true
  flipped_left_to_right       | -1          | 1           | false
  turned_right                | -1          | 1           | true
  half_turned                 | -1          | -1          | false
  flipped_on_falling_diagonal | -1          | -1          | true
}

pub fn Facing.move(self, point: Point) -> Point {
  (x, y) = (point.x * @x_sign, point.y * @y_sign)
  if @swaps { Point { x: y, y: x } } else { Point { x, y } }
}

pub fn random_facing(edit rng: random.Rng) -> Facing { Facing.all[rng.below(8)] }
