// Examples of loops.

import ./helpers { Press, hear, looping, play, session }

const recording_a_loop: List<Press> = [(0, :arm(0)), (0, looping(0, 100)), (0, :record)]

test "a loop can be cleared on its last sample, but at its end that's too late for the jump" {
  expect session(400, recording_a_loop + [(99, :clear_loop), (250, :stop)]).spans()
    == [(0, 0, 250, 250)]

  late = session(400, recording_a_loop + [(100, :clear_loop), (250, :stop)])
  expect late.spans() == [(0, 0, 100, 100), (0, 0, 150, 150)]
  expect late.takes.map(each => each.pass) == [1, 2]
}

test "stopping at the loop's end leaves the song at its start" {
  outcome = session(400, recording_a_loop + [(100, :stop), (150, :play)])
  expect outcome.actions_at(150) == [play(2, 0), hear(:playback)]
  expect outcome.spans() == [(0, 0, 100, 100)]
}
