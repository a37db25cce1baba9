// Examples of holds.

import /events { BadEvent, Request }
import /instructions { Source }
import ./commands { event_at }
import ./helpers {
  Outcome, Press, block, capture, close, count_in, handles, hear, looping, phrase, play, session,
  two_tracks,
}

// Sets the phrase up, and then gives the other presses. Record is off until one of them presses it.
fn cue_phrase(presses: [Press]) -> Outcome { session(400, phrase + presses) }

test "a track that's held live is live before its punch, in its handles and after a stop" {
  outcome = cue_phrase([(0, :hold_live(0)), (0, :record), (300, :stop)])
  expect outcome.instructions == [
    (0, play(1, 0)),
    (0, hear(:live)),
    (80, capture(80)),
    (230, close((80, 100, 200, 230))),
    (300, :stop),
  ]

  expect outcome.spans() == [(80, 100, 200, 230)]
}

test "clearing a hold gives the choice back to the song, on its own sample" {
  cases: List<(Int, List<(Int, Source)>)> = [
    (50, [(0, :live), (50, :playback), (100, :live), (200, :playback)]),
    (150, [(0, :live), (200, :playback)]),
    (210, [(0, :live), (210, :playback)]),
  ]

  for (cleared, expected) in cases {
    outcome = cue_phrase([(0, :hold_live(0)), (0, :record), (cleared, :clear_hold(0))])
    expect outcome.switches() == expected
    expect outcome.spans() == [(80, 100, 200, 230)]
  }
}

test "a hold lasts through a loop" {
  outcome = cue_phrase([(0, looping(90, 210)), (0, :hold_live(0)), (0, :record), (335, :stop)])

  expect outcome.switches() == [(0, :live)] and outcome.switches(track: 1) == []
  expect outcome.spans() == [(80, 100, 200, 210), (90, 100, 200, 210), (90, 95, 95, 95)]
  expect outcome.takes.map(each => each.pass) == [1, 2, 3]
}

test "a hold on playback lasts through a stop and a locate, until another replaces it" {
  outcome = cue_phrase([
    (5, :hold_playback(0)),
    (10, :play),
    (60, :stop),
    (70, :locate(0)),
    (80, :hold_live(0)),
  ])

  expect outcome.instructions
    == [(0, hear(:live)), (5, hear(:playback)), (10, play(1, 0)), (60, :stop), (80, hear(:live))]
  expect outcome.takes == []
}

test "a hold applies during a count-in" {
  outcome =
    cue_phrase([(0, :hold_playback(0)), (0, count_in(2, 40)), (10, :record), (30, :clear_hold(0))])

  expect outcome.instructions == [
    (10, :click(1)),
    (30, :click(2)),
    (30, hear(:live)),
    (50, play(1, 0)),
    (50, hear(:playback)),
    (130, capture(80)),
    (150, hear(:live)),
    (250, hear(:playback)),
    (280, close((80, 100, 200, 230))),
  ]
}

test "an unarmed track keeps its hold for whenever it's armed" {
  outcome =
    cue_phrase([(0, :hold_live(1)), (0, :play), (10, :arm(1)), (20, :disarm(1)), (30, :arm(1))])
  expect outcome.switches(track: 1) == [(10, :live), (20, :playback), (30, :live)]
  expect outcome.switches() == []
}

test "holds on one sample have only their combined effect, and only a change is told" {
  outcome = cue_phrase([
    (0, :play),
    (10, :hold_live(0)),
    (10, :clear_hold(0)),
    (20, :hold_playback(0)),
    (20, :hold_live(0)),
    (30, :hold_live(0)),
    (40, :clear_hold(1)),
  ])

  expect outcome.instructions == [(0, play(1, 0)), (20, hear(:live))]
}

test "a hold for an unknown track fails its block, and changes nothing" {
  track = each(2, -1)
  bad: Request = each(:hold_live(track), :hold_playback(track), :clear_hold(track))
  var controller = two_tracks()
  expect block(
    edit controller,
    each(1, 7, 4096),
    phrase + [(0, :hold_live(0)), (0, bad)],
  ) fails BadEvent { index: 4, flaw: :unknown_track }

  expect controller == two_tracks()
}

test "the holds are kinds 14, 15 and 16" {
  holds: List<Request> = [:hold_live(0), :hold_playback(0), :clear_hold(0)]
  expect holds.map(request => event_at(0, request).command.kind) == [14, 15, 16]
}

// No hold may keep the microphone from the singer in the punch.
test "a track that's held on playback is live for just its punch" {
  outcome = cue_phrase([(0, :hold_playback(0)), (10, :record), (300, :stop)])
  expect outcome.switches() == [(110, :live), (210, :playback)]
  expect outcome.spans() == [(80, 100, 200, 230)]
}

test "a hold on playback that's given in the punch waits for the punch to end" {
  ending: Request = each(:punch_out, :stop)
  outcome = cue_phrase([(0, :hold_live(0)), (0, :record), (150, :hold_playback(0)), (170, ending)])
  expect outcome.switches() == [(0, :live), (170, :playback)]
}

test "a track that's held on playback is live for just a punch on the fly, and not its tail" {
  outcome = session(400, [
    (0, :arm(0)),
    (0, handles(20, 30)),
    (0, :hold_playback(0)),
    (10, :record),
    (110, :punch_out),
  ])

  expect outcome.switches() == [(10, :live), (110, :playback)]
  expect outcome.spans() == [(0, 0, 100, 130)]
  expect outcome.actions_at(140) == [close((0, 0, 100, 130))]
}
