// What each of the searches' jobs takes from a budget, in steps.
//
// A step is about as long as asking whether one corner is in a view, and these are rough weights in
// those terms. Changing one changes the lamps of rooms that use up their budget.

// A pass over a list of corners or cells.
pub inline fn scan(items: Int) -> Int { items }

// A view's own size is counted, so that the budget limits memory too.
inline fn keep_view(room_corners: Int) -> Int { room_corners / 4 }

// These are for search.stet, in a room without pillars.

pub fn view_through_mesh(cells_reached: Int, room_corners: Int) -> Int {
  8 * cells_reached + keep_view(room_corners)
}

pub fn list_shared_corners(found: Int, room_corners: Int) -> Int { found + room_corners / 32 }

pub inline fn test_doorway() -> Int { 8 }

pub fn try_part(part_corners: Int) -> Int { 50 + 3 * part_corners }

pub fn join_part(part_corners: Int) -> Int { 50 + 4 * part_corners }

pub fn pick_lamp(lamps: Int) -> Int { 4 * lamps }

// These are for pillar_search.stet.

pub fn view_through_tiling(work: Int, room_corners: Int) -> Int {
  10 * work + keep_view(room_corners)
}

pub fn count_shared_corners(room_corners: Int) -> Int { room_corners / 64 }

pub fn find_cut(work: Int) -> Int { 50 + 10 * work }

pub fn make_cut(patches: Int, recut_cells: Int) -> Int { 100 * patches + 50 * recut_cells }

pub fn shorten(sides_tried: Int) -> Int { 4 * sides_tried }

pub fn take_out_lamp(room_cells: Int) -> Int { 3 * room_cells }

pub fn pick_crowd(room_cells: Int) -> Int { 2 * room_cells }

pub fn take_out_crowd(room_cells: Int) -> Int { 10 * room_cells }

// Handing out the triangles after the search may take each lamp's whole view. One view's work is
// about two for each cell, counting its patch, at the 10 steps that `view_through_tiling` charges.
pub fn hand_out(lamps: Int, room_cells: Int) -> Int { lamps * 20 * room_cells }
