// Writes a request as a workstation would.

import /events { Command, Event, Request }

pub fn event_at(offset: u32, request: Request) -> Event {
  Event { offset, command: command_for(request) }
}

fn command_for(request: Request) -> Command {
  match request {
    :play => Command { kind: events.command_play }
    :record => Command { kind: events.command_record }
    :punch_out => Command { kind: events.command_punch_out }
    :stop => Command { kind: events.command_stop }
    :locate(locate) => Command { kind: events.command_locate, locate }
    :arm(arm) => Command { kind: events.command_arm, arm }
    :disarm(disarm) => Command { kind: events.command_disarm, disarm }
    :set_punch(set_punch) => Command { kind: events.command_set_punch, set_punch }
    :clear_punch => Command { kind: events.command_clear_punch }
    :set_loop(set_loop) => Command { kind: events.command_set_loop, set_loop }
    :clear_loop => Command { kind: events.command_clear_loop }
    :set_count_in(set_count_in) => Command { kind: events.command_set_count_in, set_count_in }
    :clear_count_in => Command { kind: events.command_clear_count_in }
    :set_handles(set_handles) => Command { kind: events.command_set_handles, set_handles }
    :hold_live(hold_live) => Command { kind: events.command_hold_live, hold_live }
    :hold_playback(hold_playback) => Command { kind: events.command_hold_playback, hold_playback }
    :clear_hold(clear_hold) => Command { kind: events.command_clear_hold, clear_hold }
  }
}

test "a command is read by its kind and its own field" (request: Request) {
  expect command_for(request).request() == request
}

// A workstation that uses an event again leaves old values in it.
test "what's in a command's other fields makes no difference" (request: Request, stale: Command) {
  fields = match request {
    :locate(locate) => Command { ..stale, locate }
    :arm(arm) => Command { ..stale, arm }
    :disarm(disarm) => Command { ..stale, disarm }
    :set_punch(set_punch) => Command { ..stale, set_punch }
    :set_loop(set_loop) => Command { ..stale, set_loop }
    :set_count_in(set_count_in) => Command { ..stale, set_count_in }
    :set_handles(set_handles) => Command { ..stale, set_handles }
    :hold_live(hold_live) => Command { ..stale, hold_live }
    :hold_playback(hold_playback) => Command { ..stale, hold_playback }
    :clear_hold(clear_hold) => Command { ..stale, clear_hold }
    :play | :record | :punch_out | :stop | :clear_punch | :clear_loop | :clear_count_in => stale
  }

  expect Command { ..fields, kind: command_for(request).kind }.request() == request
}
