// A law that no call could meet would be proved too, so each is given a real session here.

import ./tests/commands { event_at }

test "the laws apply to an ordinary punch" {
  start = Controller.new(1, 16, 4)
  punch_in = [event_at(0, :arm(0)), event_at(3, :record)]
  punch_out = [event_at(5, :punch_out)]
  expect cutting_a_block_changes_nothing(start, 8, punch_in, 8, punch_out) succeeds
  expect recording_ends_when_asked(start, 8, punch_in[..] + punch_out, 2) succeeds
  _ = no_take_outruns_the_device(start, 16, punch_in)
}
