// This file is only here for its proofs, and the package's users can't import it.
import ./internal/steps { Order }

fn less(a: Int, b: Int) -> Bool { a < b }

// Most claims suppose that the comparisons are valid, which would say nothing if none were.
pub fn ascending() -> Order<Int> {
  claim result.is_valid()

  Order { before: less }
}
