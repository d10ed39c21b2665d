import ./beach
import ./grid { Square }

pub fn at(column: Int, row: Int) -> Square { Square { column, row } }

// A gap three squares wide leads to two tents. The third is in a hollow, which meets the low ground
// only at a corner.
pub const test_cove = beach.from_chart("""
  0  0  0  0  0  0  0  0  0  0  0  0  0
  1  1  1  1  1  1  1  1  1  1  1  1  1
  5  5  5  1# 1  1  1  1# 5  5  5  5  5
  5  5  5  5  1  1  1  5  5  5  5  5  5
  5  5  5  5  1^ 2  2  5  5  5  5  5  5
  5  5  5  5  3  3^ 3  5  5  5  5  5  5
  5  5  5  5  5  5  5  1  1^ 5  5  5  5
  5  5  5  5  5  5  5  5  5  5  5  5  5
  5  5  5  5  5  5  5  5  5  5  5  5  5
  5  5  5  5  5  5  5  5  5  5  5  5  5
  """)
