// With twice the corners, the hall with a passage may take four times as long.

import ./floors { hall_with_passage }
import ./trial { try_floor, usual_time_limit }

fn main() {
  half_turned = hall_with_passage(2).facing(:half_turned)
  try_floor("finer passage", half_turned, 2_010, time_limit: usual_time_limit * 4)
}
