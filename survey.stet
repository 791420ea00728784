// What the search knows of a room's views, and how much work it has done.

import ./mesh { Mesh }
import ./part { Part }
import ./sight { View, view_from }

// Work is counted rather than timed, so that a room gets the same answer on any machine. A step is
// about as long as asking whether one corner is in a view, and all of these take about a second.
const budget = 400_000_000

pub type Survey { mesh: read Mesh, views: List<View?>, steps: Int }

pub fn Survey.new(mesh: Mesh) -> Survey {
  Survey { mesh, views: List.filled(mesh.corners.size, none), steps: 0 }
}

pub fn Survey.corner_count(self) -> Size { @views.size }

pub fn Survey.spend(edit self, steps: Int) { @steps += steps }

pub fn Survey.is_spent(self) -> Bool { @steps > budget }

// Works out a corner's view, unless that's been done.
pub fn Survey.look_from(edit self, corner: Int) {
  if @views[corner] is not none { return }
  (view, cells_reached) = view_from(@mesh, corner)
  @views[corner] = view

  // The view's own size is counted too, so that the budget limits memory.
  @steps += 8 * cells_reached + @views.size / 4
}

pub fn Survey.view(self, corner: Int) -> read View {
  @views[corner] else panic("the corner was looked from")
}

// How many triangles a lamp can cut out of a part. Its corner has to have been looked from.
pub fn Survey.gain(edit self, lamp: Int, part: Part) -> Int {
  @steps += 8
  if not part.is_open_to(@view(lamp)) { return 0 }
  @steps += part.corners.size
  part.count_lit_triangles(@view(lamp))
}
