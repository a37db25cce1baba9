import ./events { Flaw, end_of_timeline }
import ./instructions { Action }

// Processes one block. Events and instructions are written as pairs that begin with the offset.
fn Controller.block(edit self, size: u32, events: [(u32, Command)] = []) -> List<(u32, Action)> {
  @process(size, events.map(((offset, command)) => Event { offset, command }))
  @instructions().map(instruction => (instruction.offset, instruction.action))
}

fn play(number: Int, start: Int) -> Action { :play(Pass { number, start }) }

test "play and stop fall on the samples that they were pressed on" {
  var controller = Controller.new()
  expect controller.block(64, [(0, :locate(1000)), (10, :play)]) == [(10, play(1, 1000))]
  expect controller.block(64) == []
  expect controller.block(64, [(2, :stop)]) == [(2, :stop)]
  expect controller.position() == 1120
  expect controller.block(64, [(63, :play)]) == [(63, play(2, 1120))]
}

test "locating while rolling starts a pass, and pressing play again doesn't" {
  var controller = Controller.new()
  expect controller.block(64, [(0, :play), (5, :play), (9, :locate(500))])
    == [(0, play(1, 0)), (9, play(2, 500))]
}

test "play and stop on one sample cancel out" {
  var controller = Controller.new()
  expect controller.block(64, [(7, :play), (7, :stop)]) == []
}

test "an empty block does nothing" {
  var controller = Controller.new()
  _ = controller.block(8, [(0, :play)])
  expect controller.block(0) == []
  expect controller.position() == 8
}

test "the song stops at the end of the timeline" {
  var controller = Controller.new()
  expect controller.block(64, [(0, :locate(end_of_timeline - 3)), (0, :play), (9, :play)])
    == [(0, play(1, end_of_timeline - 3)), (3, :stop)]
}

test "a block with a bad event is refused whole" {
  cases: List<(u32, Command, Flaw)> = [
    (64, :stop, :outside_block),
    (4, :stop, :out_of_order),
    (5, :locate(-1), :bad_position),
    (5, :locate(end_of_timeline), :bad_position),
  ]

  for (offset, command, flaw) in cases {
    var controller = Controller.new()
    expect controller.block(64, [(5, :play), (offset, command)]) fails BadEvent { index: 1, flaw }
    expect controller == Controller.new()
  }
}
