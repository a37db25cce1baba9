// Draws the presses of a random session.

import random
import /events { CountIn, Handles, Request, Span }

pub const track_count = 3

// The requests for each sample of a session.
pub type Script = List<List<Request>>

// Every position is within this many samples of the session's origin, so that boundaries often fall
// on each other and on requests.
pub const reach = 19

pub type Origin = Int where 0 <= it <= Int.max_value() - reach

// Origins from which a session crosses a round number, or runs off the end of the timeline.
pub const edge_origins: List<Int> =
  [1 << 16, 100_000, 1 << 24, 1 << 31, 1 << 32, 1 << 53, Int.max_value()].map(edge => edge - reach)

type Topic = basics | handles | holds

// Returns a script that has every topic. To do without one, leave its requests out.
pub fn random_script(edit rng: random.Rng, origin: Origin) -> Script {
  var script = List.filled(300, List<Request>())
  script[0] = [:locate(origin), random_request(edit rng, :handles, origin)]
  for topic in Topic.all {
    for _ in 0..random_count(edit rng, topic) {
      at = rng.below(script.size)
      script[at].push(random_request(edit rng, topic, origin))
    }
  }

  script
}

fn random_count(edit rng: random.Rng, topic: Topic) -> Int {
  match topic {
    :basics => {
      // Some sessions are busy, with several requests on a sample, and some are quiet.
      is_busy = rng.below(2) == 0
      10 + rng.below(if is_busy { 400 } else { 40 })
    }
    :handles => rng.below(60)
    :holds => 1 + rng.below(60)
  }
}

fn random_request(edit rng: random.Rng, topic: Topic, origin: Origin) -> Request {
  track = rng.below(track_count)
  start = origin + rng.below(12)
  span = Span { start, end: start + 1 + rng.below(8) }
  beats = u16(1 + rng.below(4))
  match topic {
    :basics => match rng.below(19) {
      0 => :play
      1..=3 => :record
      4 => :punch_out
      5 => :stop
      6..=7 => :locate(start)
      8..=9 => :arm(track)
      10 => :disarm(track)
      11..=12 => :set_punch(span)
      13 => :clear_punch
      14..=15 => :set_loop(span)
      16 => :clear_loop
      17 => :set_count_in(CountIn { beats, samples: u32(beats + rng.below(8)) })
      else => :clear_count_in
    }
    :handles =>
      :set_handles(Handles { lead: random_handle(edit rng), tail: random_handle(edit rng) })
    :holds => match rng.below(3) {
      0 => :hold_live(track)
      1 => :hold_playback(track)
      else => :clear_hold(track)
    }
  }
}

fn random_handle(edit rng: random.Rng) -> u32 {
  match rng.below(8) {
    0 => 0
    1 => u32.max_value()
    else => u32(1 + rng.below(8))
  }
}

pub fn without_handles(script: Script) -> Script {
  leave_out(script, request => request is :set_handles(_))
}

pub fn without_any_holds(script: Script) -> Script {
  leave_out(script, request => held_track(request) is not none)
}

pub fn without_holds_on(script: Script, track: Int) -> Script {
  leave_out(script, request => held_track(request) == track)
}

fn leave_out(script: Script, is_unwanted: fn(Request) -> Bool) -> Script {
  script.map(requests => requests.filter(request => not is_unwanted(request)))
}

fn held_track(request: Request) -> Int? {
  if request is :hold_live(track) | :hold_playback(track) | :clear_hold(track) {
    track
  } else {
    none
  }
}
