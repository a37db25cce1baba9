// What the workstation is told when it asks whether record is on.

import /events { BadEvent, Request, end_of_timeline }
import /punch { Controller }
import ./helpers { block, closed_take, count_in, handles, open_take, play, points, two_tracks }

// Returns a controller that has recorded track 0 from 100 to 200, and rolled on to 300.
fn after_the_phrase() -> Controller {
  var controller = two_tracks()
  _ = block(edit controller, 300, [(0, :arm(0)), (0, points(100, 200)), (0, :record)])
  controller
}

test "record is off in a new controller" { expect not two_tracks().is_record_on() }

test "record is shown to be on after the phrase, and listening back records again" {
  var controller = after_the_phrase()
  expect controller.is_record_on()

  _ = block(edit controller, 300, [(0, :locate(0)), (0, :play)])
  expect controller.is_record_on()
  expect controller.takes_of_pass(2) == [closed_take((100, 100, 200, 200), id: 1, pass: 2)]
}

test "listening back after a punch out or a stop records nothing" {
  ending: Request = each(:punch_out, :stop)
  var controller = after_the_phrase()

  expect block(edit controller, 1, [(0, ending), (0, :locate(0)), (0, :play)]) == [(0, play(2, 0))]
  expect not controller.is_record_on()
  expect block(edit controller, 299) == [] and controller.takes_of_pass(2) == []
}

test "record is on through a count-in and a refusal, and off in the tail after a punch out" {
  var controller = two_tracks()
  _ = block(edit controller, 10, [
    (0, :arm(0)),
    (0, handles(0, 30)),
    (0, count_in(2, 40)),
    (0, :record),
  ])
  expect controller.is_record_on()

  expect block(edit controller, 4097, [(0, :stop)]) fails BadEvent {
    index: -1,
    flaw: :block_too_large,
  }

  expect controller.is_record_on()

  _ = block(edit controller, 150, [(140, :punch_out)])
  expect not controller.is_record_on()
  expect controller.takes() == [open_take((0, 0, 110, 120))]
}

test "record goes off at the song's end, and can't be turned on there" {
  var controller = two_tracks()
  _ = block(edit controller, 10, [(0, :arm(0)), (0, :locate(end_of_timeline - 10)), (0, :record)])
  expect not controller.is_record_on()

  _ = block(edit controller, 10, [(0, :record)])
  expect not controller.is_record_on()
}
