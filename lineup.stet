// The walls that a sweep line crosses, from the bottom up, and a cursor that stands between two.
//
// They're kept in short blocks. In one long list, each change would move all the walls above it.

// The cursor has `at` of its block's walls below it. Only a sole block is ever empty.
pub type Lineup { blocks: List<List<Int>>, block: Int, at: Int, block_limit: BlockLimit }

type BlockLimit = Int where it >= 1

pub fn Lineup.new(block_limit: BlockLimit = 512) -> Lineup {
  Lineup { blocks: [[]], block: 0, at: 0, block_limit }
}

// Moves the cursor to just above the walls that pass this test, which have to be the lowest ones.
pub fn Lineup.move_above(edit self, is_below: fn(Int) -> Bool) {
  @block = @blocks[1..].partition_point(walls => is_below(walls[0]))
  @at = @blocks[@block].partition_point(wall => is_below(wall))
}

// The wall just below the cursor.
pub fn Lineup.below(self) -> Int? {
  if @at > 0 { @blocks[@block][@at - 1] } else { (try @blocks.get(@block - 1)).last() }
}

// The wall just above the cursor.
pub fn Lineup.above(self) -> Int? {
  @blocks[@block].get(@at) else (try @blocks.get(@block + 1)).first()
}

pub fn Lineup.insert_below(edit self, wall: Int) {
  @blocks[@block].insert(@at, wall)
  @at += 1
  if @blocks[@block].size <= @block_limit { return }

  half = @blocks[@block].size / 2
  upper = @blocks[@block].split_off(half)
  @blocks.insert(@block + 1, upper)
  if @at > half {
    @block += 1
    @at -= half
  }
}

// There has to be a wall above the cursor.
pub fn Lineup.remove_above(edit self) {
  if @at == @blocks[@block].size {
    @block += 1
    @at = 0
  }

  @blocks[@block].remove(@at)
  if not @blocks[@block].is_empty() or @blocks.size == 1 { return }

  @blocks.remove(@block)
  if @block > 0 {
    @block -= 1
    @at = @blocks[@block].size
  }
}
