import ./ears { list_triangles }
import ./test/shapes { box }

test "sides don't pair up if there's a gap, an overlap or a triangle in a pillar" {
  room = Room.with_pillars(box(0, 0, 10, 10), [box(4, 4, 2, 2)])
  triangles = Mesh.of_cells(room, list_triangles(room)).triangles
  [a, b, c, d] = box(4, 4, 2, 2) else panic("a box has four corners")
  in_the_pillar = [Triangle { a, b, c }, Triangle { a, b: c, c: d }]
  expect do_sides_pair_up(triangles, room.walls())
  expect not do_sides_pair_up(
    each(copy triangles[1..], triangles + triangles, triangles + in_the_pillar),
    room.walls(),
  )
}
