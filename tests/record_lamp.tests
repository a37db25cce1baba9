// What the workstation is told when it asks whether record is on.

import /events { BadEvent, CountIn, Request, end_of_timeline }
import /instructions { Take }
import /punch { Controller }
import ./commands { event_at }
import ./examples { handles, play, points }

// Returns a controller that has been through one block, in which track 0 was armed.
fn after_first_block(size: u32, presses: [Request]) -> Controller {
  var controller = Controller.new(2, 4096, 100)
  controller.process(size, [event_at(0, :arm(0))] + presses.map(press => event_at(0, press)))
  controller
}

fn spans(of: Take) -> examples.Spans { (of.start, of.punch_start, of.punch_end, of.end) }

test "record is off in a new controller" { expect not Controller.new(2, 4096, 100).is_record_on() }

test "record is shown to be on after the phrase, and listening back records again" {
  var controller = after_first_block(300, [points(100, 200), :record])
  expect controller.is_record_on()

  controller.process(300, [event_at(0, :locate(0)), event_at(0, :play)])
  expect controller.is_record_on()
  expect controller.takes_of_pass(2).map(each => spans(each)) == [(100, 100, 200, 200)]
}

test "listening back after a punch out or a stop records nothing" {
  ending: Request = each(:punch_out, :stop)
  var controller = after_first_block(300, [points(100, 200), :record])

  controller.process(1, [event_at(0, ending), event_at(0, :locate(0)), event_at(0, :play)])
  expect not controller.is_record_on()
  expect controller.instructions().map(each => each.action) == [play(2, 0)]

  controller.process(299, [])
  expect controller.instructions() == [] and controller.takes_of_pass(2) == []
}

test "record is on through a count-in and a refusal, and off in the tail after a punch out" {
  count_in: Request = :set_count_in(CountIn { beats: 2, samples: 40 })
  var controller = after_first_block(10, [handles(0, 30), count_in, :record])
  expect controller.is_record_on()

  expect controller.process(4097, [event_at(0, :stop)]) fails BadEvent {
    index: -1,
    flaw: :block_too_large,
  }

  expect controller.is_record_on()

  controller.process(150, [event_at(140, :punch_out)])
  expect not controller.is_record_on()
  expect controller.takes().map(each => (spans(each), each.is_open)) == [((0, 0, 110, 120), true)]
}

test "record goes off at the song's end, and can't be turned on there" {
  var controller = after_first_block(10, [:locate(end_of_timeline - 10), :record])
  expect not controller.is_record_on()

  controller.process(10, [event_at(0, :record)])
  expect not controller.is_record_on()
}
