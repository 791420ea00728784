import ./test/shapes { at }
import ./tests/outlines { pinwheel }

test "the check on a single lamp refuses a spot that's behind a wall" {
  walls = Room(pinwheel()).walls()
  corner = Spot.of(at(0, 0))
  expect lights_everything(walls, corner.halfway_to(Spot.of(at(1, 1))))
  expect not lights_everything(walls, corner)
}
