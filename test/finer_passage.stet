// With twice the corners, the hall with a passage may take four times as long.

import ./checks { try_layout }
import ./floors { hall_with_passage }

fn main() {
  half_turned = hall_with_passage(2).facing(:half_turned)
  try_layout("finer passage", half_turned, 2_010, time_limit: 40s)
}
