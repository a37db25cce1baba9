// Examples of `reserve`. What it allocates is tested from C, in hosts/c/tests.c.

import ./helpers { block, closed_take, studio }

test "a reservation above the limit is refused, and the take goes on" {
  count = u32(each(16_777_217, 4_294_967_295))
  var controller = studio(2)
  _ = block(edit controller, 512, [(0, :arm(0)), (0, :record)])

  before = copy controller
  expect controller.reserve(count, 256) fails :too_many_takes
  expect controller.reserve(256, count) fails :too_many_instructions
  expect controller == before

  _ = block(edit controller, 512, [(100, :stop)])
  expect controller.takes() == [closed_take((0, 0, 612, 612))]
}
