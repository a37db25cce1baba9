// Examples of playing, stopping and locating.

import /events { end_of_timeline }
import ./helpers { block, play, unlimited }

test "play and stop fall on the samples that they were pressed on" {
  var controller = unlimited(2)
  expect block(edit controller, 64, [(0, :locate(1000)), (10, :play)]) == [(10, play(1, 1000))]
  expect block(edit controller, 64) == []
  expect block(edit controller, 64, [(2, :stop)]) == [(2, :stop)]
  expect controller.position() == 1120
  expect block(edit controller, 64, [(63, :play)]) == [(63, play(2, 1120))]
}

test "locating while rolling starts a pass, and pressing play again doesn't" {
  var controller = unlimited(2)
  expect block(edit controller, 64, [(0, :play), (5, :play), (9, :locate(500))])
    == [(0, play(1, 0)), (9, play(2, 500))]
}

test "play and stop on one sample cancel out" {
  var controller = unlimited(2)
  expect block(edit controller, 64, [(7, :play), (7, :stop)]) == []
}

test "an empty block does nothing" {
  var controller = unlimited(2)
  _ = block(edit controller, 8, [(0, :play)])
  expect block(edit controller, 0) == []
  expect controller.position() == 8
}

test "the song stops at the end of the timeline" {
  var controller = unlimited(2)
  expect block(edit controller, 64, [(0, :locate(end_of_timeline - 3)), (0, :play), (9, :play)])
    == [(0, play(1, end_of_timeline - 3)), (3, :stop)]
}
