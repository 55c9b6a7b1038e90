// What a caller writes: the body of a loop. The module loops has these names too.

pub module

import ./engine/packing { Packed }

// The body of a loop, with the small values that change from one run to the next. Every thread gets
// a copy. To run several kinds of loop on one team, make it a variant.
pub trait Kernel: Packed {
  // What every run shares, such as the arrays. Give a borrow, or a record of borrows.
  type Data

  // Runs the indexes of one span. Other threads are running other spans meanwhile.
  concurrent run(self, data: Self.Data, span: Span)
}

// Some indexes in one row: x from `from` up to `to`, with at least one.
pub data Span { from: Int, to: Int, y: Int, thread: Int }
