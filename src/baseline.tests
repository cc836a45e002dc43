import ./helpers
import ./local_time

fn counting(from: Int, to: Int) -> List<WattHours> {
  List<WattHours>.filled_by(to - from, i => from + i)
}

test "the baseline follows the local clock when it changes" {
  (baseline, new_york) = (counting(0, 96), helpers.new_york())
  expect during(helpers.fall_back_day(), baseline, new_york) == counting(0, 8) + counting(4, 96)
  expect during(helpers.spring_forward_day(), baseline, new_york)
    == counting(0, 8) + counting(12, 96)
}

test "the baseline starts again at local midnight, whatever the offset" {
  event = helpers.span("2026-07-14T23:30:00+05:45", "2026-07-15T00:30:00+05:45")
  expect during(event, counting(0, 96), local_time.zone_named("Asia/Kathmandu")) == [94, 95, 0, 1]
}
