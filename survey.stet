// What the search knows of a room's views, and how much work it may still do.

import ./budget { Budget }
import ./cost
import ./mesh { Mesh }
import ./part { Part }
import ./sight { View, view_from }

// These take about a second.
const allowed_steps = 400_000_000

pub type Survey { mesh: read Mesh, views: List<View?>, pub budget: Budget }

pub fn Survey.new(mesh: Mesh) -> Survey {
  Survey { mesh, views: List.filled(mesh.corners.size, none), budget: Budget(allowed_steps) }
}

pub fn Survey.corner_count(self) -> Size { @views.size }

// Works out a corner's view, unless that's been done.
pub fn Survey.look_from(edit self, corner: Int) {
  if @views[corner] is not none { return }
  view = view_from(@mesh, corner)
  @budget.spend(cost.view_through_mesh(view.cells_reached, @views.size))
  @views[corner] = view
}

pub fn Survey.view(self, corner: Int) -> read View {
  @views[corner] else panic("the corner was looked from")
}

// How many triangles a lamp can cut out of a part. Its corner has to have been looked from.
pub fn Survey.gain(edit self, lamp: Int, part: Part) -> Int {
  @budget.spend(cost.test_doorway())
  if not part.is_open_to(@view(lamp)) { return 0 }
  @budget.spend(cost.scan(part.corners.size))
  part.count_lit_triangles(@view(lamp))
}
