// Looks for a few lamps, by choosing them first and cutting the room to suit them. Each new lamp
// stands where it lights the most of what's still dark. Then it takes out a few neighboring lamps
// at a time, and lights their parts again with as many or fewer.
//
// This only proposes. The triangles are checked by the mesh, and what each lamp sees is worked out
// again when they're handed out.

import random
import ./cost
import ./mesh { Mesh }
import ./part { Part, join }
import ./sample { Sample }
import ./segment { Segment }
import ./survey { Survey }

// For each lamp's corner, some parts that it sees whole. Together they make up the room.
pub type Plan = Map<Int, List<Part>>

// A room of up to this many corners gets its first plan whatever the budget says, since even the
// views from all its corners take only seconds. A larger one is given up when the budget is spent.
const most_corners_always_finished = 10_000

// How many evenly spaced corners are tried for a lamp, before closing in on the best of them.
const sample_size = 8

// How many neighboring lamps are taken out at once, at most.
const largest_group = 6

// The search ends when this many groups for each lamp have been tried since it last saved one.
const patience = 20

type Search { survey: Survey, rng: random.Rng }

// A part of the room, and a lamp that sees all of it.
data Piece { lamp: Int, part: Part }

// Returns none if the room is too large to finish.
pub fn find_plan(mesh: Mesh) -> Plan? {
  // The seed is fixed, so that a room always gets the same answer.
  var search = Search { survey: Survey(mesh), rng: random.new(1) }
  var plan = Plan()
  whole = Part.whole_room(mesh.corners.size)
  add_pieces(edit plan, try search.light([whole], [], most: mesh.corners.size))

  var fruitless = 0
  while plan.size > 2 and fruitless < patience * plan.size and not search.survey.budget.is_spent() {
    before = plan.size
    search.replace_group(edit plan)
    fruitless = if plan.size < before { 0 } else { fruitless + 1 }
  }

  plan
}

// A new group of the same size is accepted too, since moving lamps about may open a way to save
// one.
fn Search.replace_group(edit self, edit plan: Plan) {
  var others = plan.keys(), group = List<Int>(), parts = List<Part>()
  for _ in 0..@rng.between(2, min(largest_group, plan.size)) {
    place = if group.is_empty() { @rng.below(others.size) } else { @pick_neighbor(others, parts) }
    lamp = others.swap_remove(place)
    group.push(lamp)
    parts.extend(plan.get(lamp) else panic("the lamp is in the plan"))
    @survey.budget.spend(cost.pick_lamp(plan.size))
    @survey.budget.spend(parts.sum(part => cost.join_part(part.corners.size)))
    parts = join(parts)
  }

  pieces = @light(parts, others, most: plan.size) else return
  for lamp in group { plan.swap_remove(lamp) }
  add_pieces(edit plan, pieces)
}

// The place among `lamps` of one that sees a doorway of these parts.
fn Search.pick_neighbor(edit self, lamps: [Int], parts: [Part]) -> Int {
  doorway = @pick_doorway(parts[@rng.below(parts.size)])
  var places = List<Int>()
  for place, lamp in lamps {
    if @survey.view(lamp).has_ends_of(doorway) { places.push(place) }
  }

  @rng.choice(places) else panic("the piece beyond a doorway has a lamp")
}

fn add_pieces(edit plan: Plan, take pieces: List<Piece>) {
  for piece in take pieces { plan.get_or_insert(piece.lamp, []).push(piece.part) }
}

// Cuts the parts into pieces, and adds a lamp whenever those that it has can't cut any more.
// Returns none if that takes more than `most` lamps in all, or the room is given up.
fn Search.light(
  edit self,
  take parts: List<Part>,
  take lamps: List<Int>,
  most: Int,
) -> List<Piece>? {
  var pieces = List<Piece>()
  var dark = @cut_with(lamps, parts, edit pieces)
  while not dark.is_empty() {
    if lamps.size == most { return none }
    if @survey.budget.is_spent() and @survey.corner_count() > most_corners_always_finished {
      return none
    }

    lamp = @choose_lamp(dark)
    lamps.push(lamp)

    // The other lamps can only do more in a part that the new one changes.
    var changing = List<Part>()
    for part in take replace(edit dark, []) {
      if @survey.gain(lamp, part) > 0 { changing.push(part) } else { dark.push(part) }
    }

    dark.append(@cut_with(lamps, changing, edit pieces))
  }

  pieces
}

// Cuts all that these lamps can out of the parts, and returns what's left.
fn Search.cut_with(
  edit self,
  lamps: [Int],
  take parts: List<Part>,
  edit pieces: List<Piece>,
) -> List<Part> {
  var dark = List<Part>()
  while parts.pop() is some(part) {
    @survey.budget.spend(cost.try_part(part.corners.size))
    place = lamps.find_where(lamp => @survey.gain(lamp, part) > 0) else {
      dark.push(part)
      continue
    }

    (lit, left) = part.split(@survey.view(lamps[place]))
    pieces.push(Piece { lamp: lamps[place], part: lit })
    parts.append(left)
  }

  dark
}

// Chooses a corner that can cut something out of the largest dark part. The small ones are left
// until last, since a jagged wall leaves many, and the lamps that come later see most of those.
fn Search.choose_lamp(edit self, dark: [Part]) -> Int {
  largest = dark.max_by(part => part.corners.size) else panic("something is dark")

  // Going on from a doorway leaves no gap between the new lamp's piece and the last.
  segment = if @rng.below(4) > 0 { @pick_doorway(largest) } else { @pick_segment(largest) }
  candidates = @corners_that_see(segment)

  // The segment's own ends can always cut something out.
  var best_place = 0, best_gain = 0
  for end in [segment.from, segment.to] {
    place = candidates.find(end) else panic("a segment's ends see each other")
    if @improves_on(edit best_gain, end, largest, dark) { best_place = place }
  }

  sample = Sample(candidates.size, sample_size, edit @rng)
  best_place = sample.close_in(best_place, place => {
    @improves_on(edit best_gain, candidates[place], largest, dark)
  })

  candidates[best_place]
}

// Whether a lamp helps with `target`, and could cut more triangles than `best` out of the dark
// parts. If so, that's the new best.
fn Search.improves_on(edit self, edit best: Int, lamp: Int, target: Part, dark: [Part]) -> Bool {
  @survey.look_from(lamp)
  if @survey.gain(lamp, target) == 0 { return false }
  gain = dark.sum(part => @survey.gain(lamp, part))
  if gain <= best { return false }
  best = gain
  true
}

fn Search.corners_that_see(edit self, segment: Segment) -> List<Int> {
  @survey.look_from(segment.from)
  @survey.look_from(segment.to)
  var both = copy @survey.view(segment.from).corners
  both.retain_all(@survey.view(segment.to).corners)
  @survey.budget.spend(cost.list_shared_corners(both.count(), @survey.corner_count()))
  both.list()
}

fn Search.pick_segment(edit self, part: Part) -> Segment {
  part.segment_to(@rng.below(part.corners.size))
}

// The whole room has no doorway, so for that it picks a wall.
fn Search.pick_doorway(edit self, part: Part) -> Segment {
  @survey.budget.spend(cost.scan(part.corners.size))
  @rng.choice(part.doorways(@survey.corner_count())) else @pick_segment(part)
}
