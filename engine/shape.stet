// All that a loop was made with, apart from the end of its range. An Area can't stand in for this,
// since it forgets the width of an empty range, and the size of its blocks may depend on its own.

import ./area { Area, Grain }

pub data Shape {
  // The first x in one dimension, or the first y in two.
  start: Int,
  // These are none in one dimension.
  columns: Columns? = none,
  grain: Grain = 1,
  // These are none in a loop that has no result.
  blocks: Blocks? = none,
}

pub data Columns { from: Int, to: Int }

// With no size, that follows the size of the range.
pub data Blocks { size: Grain? }

// Whether an index is in the range when that ends at `end`.
pub spec fn Shape.has(self, end: Int, x: Int, y: Int) -> Bool {
  if @columns is some(columns) {
    columns.from <= x < columns.to and @start <= y < end
  } else {
    @start <= x < end and y == 0
  }
}

pub fn Shape.up_to(self, end: Int) -> Area {
  claim every x: Int {
    every y: Int { result.has(x, y) == @has(end, x, y) }
  }

  claim result.has_blocks == (@blocks is not none) and result.stride % @grain == 0

  // Only blocks are coarser than the grain, however long the range is.
  claim result.has_blocks or result.stride == @grain

  area = if @columns is some(columns) {
    Area(columns.from, columns.to, @start, end, @grain)
  } else {
    Area(@start, end, 0, 1, @grain)
  }

  if @blocks is some(blocks) { area.in_blocks(@grain, blocks.size) } else { area }
}
