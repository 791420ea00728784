// Looks for a few lamps in a room with pillars. As in search.stet, each new lamp stands where it
// lights the most of what's still dark, and then a few neighboring lamps at a time are taken out
// and replaced with as many or fewer. But with pillars, seeing a part's corners isn't seeing all of
// it, so this works on a tiling instead of parts.
//
// This only proposes. The triangles are checked by the mesh, and what each lamp sees is worked out
// again when they're handed out.

import bitset { BitSet }
import random
import ./budget { Budget }
import ./cost
import ./cut { Cut, Manner, patch_worth }
import ./patches { find_patches }
import ./room { Room }
import ./sample { Sample }
import ./tiling { Tiling }

// Along a curve, a cut has to cross a side or two for each patch that it gains, which the low toll
// allows. Among rows of square pillars, it's best to leave the cells nearly as they are.
const low_toll = patch_worth / 4
const high_toll = patch_worth
const tolls: List<Int> = [0, 1, low_toll, high_toll]

// How many evenly spaced corners are tried for a lamp, before closing in on the best of them.
const sample_size = 4

// How many neighboring lamps are taken out at once, at most.
const largest_group = 6

// A lamp that replaces them is chosen to see up to this many more of their dark corners.
const most_sights = 8

// A crowd is lamps that each have at most this many cells. At most this many new ones replace it.
const largest_crowd_share = 3
const most_newcomers = 3

// The search ends when this many groups for each lamp have been tried since it last saved one.
const patience = 30

// Each stage adds its steps to what's left of the budget, so a poor start can't use up those for
// saving lamps. Together they take two to four seconds.
const first_draft_steps = 300_000_000
const second_draft_steps = 200_000_000
const saving_steps = 300_000_000

// If the first draft runs out of steps, it goes on in haste, for this many more per corner.
const hasty_steps = 15_000
const hasty = Manner { toll: low_toll, reach: 20 }

// Shortening can take quadratic time along a curve, so it gets this many tries for each cell.
const first_tries = 300
const later_tries = 6

type Search {
  views: List<BitSet?>,  // For each corner that's been looked from, the corners that it lights.
  budget: Budget,
  rng: random.Rng,
}

data Draft { tiling: Tiling, lamps: List<Int> = [] }

data Attempt { toll: Int, most_lamps: Int, most_sights: Int = 0 }

// Some cells are left dark if it would take too long to light them.
pub fn light_tiling(room: Room) -> Tiling {
  var unlit = Tiling(room)
  cells = unlit.cell_numbers()
  _ = unlit.shorten(cells, first_tries * cells.size)

  var search = Search(unlit.corners.size), best = Draft { tiling: unlit }
  if not search.light_first_draft(edit best) { return best.tiling }
  if search.second_draft(unlit, most_lamps: best.lamps.size) is some(draft) { best = draft }
  search.save_lamps(edit best)
  best.tiling
}

// The seed is fixed, so that a room always gets the same answer.
fn Search.new(corner_count: Size) -> Search {
  Search { views: List.filled(corner_count, none), budget: Budget(0), rng: random.new(1) }
}

// Lights the whole room, in haste if it has to. Returns false if even that runs out of steps.
fn Search.light_first_draft(edit self, edit draft: Draft) -> Bool {
  cells = draft.tiling.cell_numbers()
  corner_count = draft.tiling.corners.size
  @budget.add(first_draft_steps)
  if @light(edit draft, cells, Attempt { toll: low_toll, most_lamps: corner_count }) { return true }

  @budget.add(hasty_steps * corner_count)
  if not @light_hastily(edit draft, cells) { return false }

  // The steps that haste didn't need are given up. And since it may have placed thousands of lamps,
  // the later stages have to leave time for handing out their triangles.
  @budget = Budget(0)
  @budget.spend(cost.hand_out(draft.lamps.size, cells.size))
  true
}

// Starts afresh with the high toll. Returns none if that takes too many lamps or steps.
fn Search.second_draft(edit self, take unlit: Tiling, most_lamps: Int) -> Draft? {
  @budget.add(second_draft_steps)
  cells = unlit.cell_numbers()
  var draft = Draft { tiling: unlit }
  if @light(edit draft, cells, Attempt { toll: high_toll, most_lamps }) { draft } else { none }
}

// Replaces a few lamps at a time with as many or fewer, until that stops paying.
fn Search.save_lamps(edit self, edit best: Draft) {
  @budget.add(saving_steps)
  var fruitless = 0
  while best.lamps.size > 2 and fruitless < patience * best.lamps.size and not @budget.is_spent() {
    before = best.lamps.size

    // It works on a copy, since most lamps can't be replaced.
    replaced = if @pick_crowd(best) is some(crowd) {
      @replace_crowd(copy best, crowd)
    } else {
      @replace_group(copy best)
    }

    if replaced is some(draft) { best = draft }
    fruitless = if best.lamps.size < before { 0 } else { fruitless + 1 }
  }
}

// A new group of the same size is accepted too, since moving lamps about may open a way to save
// one.
fn Search.replace_group(edit self, take draft: Draft) -> Draft? {
  attempt = Attempt {
    toll: tolls[@rng.below(tolls.size)],
    most_lamps: draft.lamps.size,
    most_sights,
  }

  var dark = List<Int>()
  for _ in 0..@rng.between(1, min(largest_group, draft.lamps.size)) {
    place = if dark.is_empty() { @rng.below(draft.lamps.size) } else { @pick_neighbor(draft, dark) }
    lamp = draft.lamps.swap_remove(place)
    dark.append(draft.tiling.darken(owner => owner == lamp))
    @budget.spend(cost.take_out_lamp(draft.tiling.owners.size))
  }

  @shorten(edit draft.tiling, dark)

  // The lamps that remain take what they can first.
  @rng.shuffle(edit draft.lamps)
  _ = @cut_with_lamps(edit draft, dark, attempt.toll)
  if @light(edit draft, dark, attempt) { draft } else { none }
}

// Half the time, the lamps that have very few cells, if they're too many for a group.
fn Search.pick_crowd(edit self, draft: Draft) -> BitSet? {
  if draft.lamps.size <= largest_group or @rng.below(2) == 0 { return none }
  var shares = List.filled(@views.size, 0)
  for owner in draft.tiling.owners { shares[owner else panic("every cell is lit")] += 1 }
  @budget.spend(cost.pick_crowd(draft.tiling.owners.size))

  largest = @rng.between(1, largest_crowd_share)
  crowd = draft.lamps.filter(lamp => shares[lamp] <= largest)
  if crowd.size > largest_group { BitSet.of(crowd.map(lamp => Size(lamp))) } else { none }
}

// One lamp may take half of each gap in a row of pillars, at a slant that leaves the other half to
// be seen only from close by. Each gap then has a lamp of its own, and no small group can be saved.
// So this cuts all of those lamps' cells the other way at once, and the toll keeps them so.
fn Search.replace_crowd(edit self, take draft: Draft, crowd: BitSet) -> Draft? {
  attempt = Attempt { toll: high_toll, most_lamps: draft.lamps.size, most_sights }
  draft.lamps.retain(lamp => not crowd.has(lamp))
  freed = draft.tiling.darken(lamp => crowd.has(lamp))
  var dark = copy freed
  for cell in freed {
    if draft.tiling.swap_longest(cell) is some(beyond) { dark.push(beyond) }
  }

  @budget.spend(cost.take_out_crowd(draft.tiling.owners.size))
  _ = @cut_with_lamps(edit draft, dark, attempt.toll)
  for _ in 0..@rng.between(1, most_newcomers) {
    dark.retain(cell => draft.tiling.is_dark(cell))
    @add_lamp(edit draft, @rng.choice(dark) else break, dark, attempt)
  }

  // Those that are still needed come back.
  for lamp in crowd.list() {
    cut = @cut(draft.tiling, lamp, hasty)
    if cut.worth > 0 { @switch_on(edit draft, cut) }
  }

  if draft.lamps.size <= attempt.most_lamps and @light(edit draft, dark, attempt) {
    draft
  } else {
    none
  }
}

// The place of a lamp that sees a corner of these cells, or of any lamp if none does.
fn Search.pick_neighbor(edit self, draft: Draft, cells: [Int]) -> Int {
  corner = @pick_corner(draft.tiling, cells)
  var places = List<Int>()
  for place, lamp in draft.lamps {
    if @view(draft.tiling, lamp).has(corner) { places.push(place) }
  }

  @rng.choice(places) else @rng.below(draft.lamps.size)
}

fn Search.pick_corner(edit self, tiling: Tiling, cells: [Int]) -> Int {
  tiling.cell(cells[@rng.below(cells.size)])[@rng.below(3)]
}

// Lights the dark cells, and adds a lamp whenever those that it has can't help with the next one.
// Returns false if that takes too many lamps, or the budget runs out.
fn Search.light(edit self, edit draft: Draft, take dark: List<Int>, attempt: Attempt) -> Bool {
  loop {
    @budget.spend(cost.scan(dark.size))
    dark.retain(cell => draft.tiling.is_dark(cell))
    target = @rng.choice(dark) else return true
    if @budget.is_spent() { return false }
    if @cut_with_lamps(edit draft, [target], attempt.toll) { continue }
    if draft.lamps.size == attempt.most_lamps { return false }
    @add_lamp(edit draft, target, dark, attempt)
  }
}

// Adds the best lamp that it finds among those that may help with one of the dark cells.
fn Search.add_lamp(edit self, edit draft: Draft, cell: Int, dark: [Int], attempt: Attempt) {
  target = draft.tiling.cell(cell)
  var sights: List<Int> = [target[1]]
  for _ in 0..@rng.between(0, attempt.most_sights) { sights.push(@pick_corner(draft.tiling, dark)) }

  // The target's own corners can always cut something out.
  own = @cut(draft.tiling, target[@rng.below(3)], Manner { toll: attempt.toll })
  cut = @improve_on(own, draft.tiling, @corners_that_see(draft.tiling, target[0], sights))
  @switch_on(edit draft, cut)
}

fn Search.switch_on(edit self, edit draft: Draft, cut: Cut) {
  @make(cut, edit draft.tiling)
  draft.lamps.push_unique(cut.lamp)
}

// Lets each lamp that sees three of these cells' corners cut what it can. Returns whether any
// could.
fn Search.cut_with_lamps(edit self, edit draft: Draft, cells: [Int], toll: Int) -> Bool {
  var corners = BitSet()
  for cell in cells {
    for corner in draft.tiling.cell(cell) { corners.add(corner) }
  }

  var has_cut = false
  for lamp in draft.lamps {
    @budget.spend(cost.count_shared_corners(@views.size))
    if @budget.is_spent() or @view(draft.tiling, lamp).count_shared(corners) < 3 { continue }
    cut = @cut(draft.tiling, lamp, Manner { toll })
    @make(cut, edit draft.tiling)
    if cut.worth > 0 { has_cut = true }
  }

  has_cut
}

// Those that see the first, and each of the others that some of them still can.
fn Search.corners_that_see(edit self, tiling: Tiling, first: Int, others: [Int]) -> List<Size> {
  var shared = copy @view(tiling, first)
  for corner in others {
    view = @view(tiling, corner)
    if shared.has_any(view) { shared.retain_all(view) }
  }

  shared.list()
}

// Returns the given cut, unless it finds a better one from one of the candidates.
fn Search.improve_on(edit self, take best: Cut, tiling: Tiling, candidates: [Size]) -> Cut {
  sample = Sample(candidates.size, sample_size, edit @rng)
  _ = sample.close_in(sample.first, place => {
    if @budget.is_spent() { return false }
    cut = @cut(tiling, candidates[place], best.manner)
    if cut.worth <= best.worth { return false }
    best = cut
    true
  })

  best
}

// Gives each dark cell in turn a lamp at the best of its own corners. Returns false if the budget
// runs out.
fn Search.light_hastily(edit self, edit draft: Draft, take cells: List<Int>) -> Bool {
  @rng.shuffle(edit cells)
  for cell in cells {
    while draft.tiling.is_dark(cell) {
      if @budget.is_spent() { return false }
      cuts = draft.tiling.cell(cell).map(corner => @cut(draft.tiling, corner, hasty))
      @switch_on(edit draft, cuts.max_by(cut => cut.worth) else panic("a cell has corners"))
    }
  }

  true
}

fn Search.cut(edit self, tiling: Tiling, lamp: Int, manner: Manner) -> Cut {
  cut = Cut(tiling, lamp, manner)
  @budget.spend(cost.find_cut(cut.work))
  cut
}

fn Search.make(edit self, cut: Cut, edit tiling: Tiling) {
  recut = cut.make(edit tiling)
  if recut.is_empty() { return }
  @budget.spend(cost.make_cut(cut.patch_count(), recut.size))
  @shorten(edit tiling, recut)
}

fn Search.shorten(edit self, edit tiling: Tiling, cells: [Int]) {
  @budget.spend(cost.shorten(tiling.shorten(cells, later_tries * cells.size)))
}

// It's the same in any tiling, so it's only worked out once.
fn Search.view(edit self, tiling: Tiling, lamp: Int) -> edit BitSet {
  if @views[lamp] is none {
    tree = find_patches(tiling, lamp)
    var corners = BitSet()
    for patch in tree.patches {
      for corner in patch.corners { corners.add(corner) }
    }

    @views[lamp] = corners
    @budget.spend(cost.view_through_tiling(tree.work, @views.size))
  }

  @views[lamp] else panic("the corner was looked from")
}
