// A small workstation, in which a singer replaces one phrase. The engineer loops the phrase with a
// lead-in, sets handles to crossfade with, presses record, and stops partway through the third try.
//
// Usage: demo [BLOCK_SIZE]. It prints the same session whatever the block size.
#include <inttypes.h>
#include <stdio.h>
#include <stdlib.h>
#include "punch.h"
#include "refusals.h"

enum { SECOND = 48000, SESSION_LENGTH = 13 * SECOND, SHORTEST_LOOP = SECOND / 2 };
enum { BAND, VOCAL, TRACK_COUNT };
enum { BEATS = 4 };

static const char *const track_names[TRACK_COUNT] = {"band", "vocal"};

// What the engineer does, and when, in samples since the session began.
static const struct {
  int64_t time;
  punch_Command command;
} script[] = {
  {0, {.kind = punch_command_arm, .arm = VOCAL}},
  {0, {.kind = punch_command_set_count_in, .set_count_in = {.beats = BEATS, .samples = 2 * SECOND}}},
  {0, {.kind = punch_command_set_loop, .set_loop = {.start = 10 * SECOND, .end = 14 * SECOND}}},
  {0, {.kind = punch_command_set_punch, .set_punch = {.start = 11 * SECOND, .end = 13 * SECOND}}},
  {0, {.kind = punch_command_set_handles, .set_handles = {.lead = SECOND / 4, .tail = SECOND / 2}}},
  {0, {.kind = punch_command_locate, .locate = 10 * SECOND}},
  {1000, {.kind = punch_command_record}},
  {560123, {.kind = punch_command_stop}},
};
enum { SCRIPT_SIZE = sizeof script / sizeof script[0] };

// What the whole session could need, even if it all came in one block. A press can lead to two passes, as a locate
// near the loop's end does. A pass changes things at its start, its lead, its punch's two ends and its tail's end.
enum {
  MOST_PASSES = SESSION_LENGTH / SHORTEST_LOOP + 2 * SCRIPT_SIZE,
  MOST_CHANGES = 5 * MOST_PASSES + BEATS + SCRIPT_SIZE,
  MOST_TAKES = TRACK_COUNT * MOST_PASSES,
  MOST_INSTRUCTIONS = (3 * TRACK_COUNT + 2) * MOST_CHANGES,
};

typedef struct {
  bool is_capturing;
  // This stands in for the disk.
  int64_t samples_written;
} Track;

typedef struct {
  int64_t time;
  Track tracks[TRACK_COUNT];
} Workstation;

// A real workstation would play, mix and write this many samples of audio here.
static void render(Workstation *workstation, uint32_t samples) {
  for (int track = 0; track < TRACK_COUNT; track++) {
    if (workstation->tracks[track].is_capturing) workstation->tracks[track].samples_written += samples;
  }
  workstation->time += samples;
}

static void carry_out(Workstation *workstation, const punch_Action *action) {
  printf("%7" PRId64 "  ", workstation->time);
  switch (action->kind) {
    case punch_Action_play:
      printf("play pass %" PRId64 " from %" PRId64 "\n", action->play.number, action->play.start);
      break;
    case punch_Action_stop:
      printf("stop\n");
      break;
    case punch_Action_click:
      printf("click %" PRId64 "\n", action->click);
      break;
    case punch_Action_monitor:
      printf("hear %s %s\n", track_names[action->monitor.track],
             action->monitor.source == punch_Source_live ? "live" : "played back");
      break;
    case punch_Action_capture:
      workstation->tracks[action->capture.track] = (Track){.is_capturing = true};
      printf("capture %s to take %" PRId64 "\n", track_names[action->capture.track], action->capture.id);
      break;
    case punch_Action_close_take: {
      Track *track = &workstation->tracks[action->close_take.track];
      track->is_capturing = false;
      printf("close take %" PRId64 ", with %" PRId64 " samples written\n", action->close_take.id,
             track->samples_written);
      break;
    }
  }
}

static void tell_engineer(punch_Flaw flaw, bool is_record_left_out) {
  const char *reason = "it made no sense";
  switch (flaw) {
    case punch_Flaw_bad_position: reason = "there's no such position"; break;
    case punch_Flaw_unknown_track: reason = "there's no such track"; break;
    case punch_Flaw_bad_span: reason = "its start is negative or isn't before its end"; break;
    case punch_Flaw_bad_count_in: reason = "the count-in's beats don't fit"; break;
    case punch_Flaw_loop_too_short: reason = "the loop is too short"; break;
  }
  fprintf(stderr, "a press was left out, since %s%s\n", reason, is_record_left_out ? ", and so was record" : "");
}

// This is the audio callback. It renders up to each instruction, and then carries that out.
static void run_block(Workstation *workstation, punch_Controller *controller, uint32_t block_size,
                      Presses *presses) {
  // This can't happen here, where every block is the size that the controller was made for. With a device that can
  // report a wrong size, give the presses again with the true one.
  if (!process_presses(controller, block_size, presses, tell_engineer)) {
    fprintf(stderr, "a block of %" PRIu32 " is too large\n", block_size);
    exit(1);
  }

  punch_InstructionSlice instructions = punch_Controller_instructions(controller);
  uint32_t done = 0;
  for (size_t i = 0; i < instructions.size; i++) {
    render(workstation, instructions.data[i].offset - done);
    done = instructions.data[i].offset;
    carry_out(workstation, &instructions.data[i].action);
  }
  render(workstation, block_size - done);
}

// Adds the part of the script that falls in a block, after any presses that were held.
static void add_presses(Presses *presses, int64_t start, uint32_t block_size) {
  for (int i = 0; i < SCRIPT_SIZE; i++) {
    int64_t offset = script[i].time - start;
    if (0 <= offset && offset < block_size) {
      presses->events[presses->count++] = (punch_Event){.offset = (uint32_t)offset, .command = script[i].command};
    }
  }
}

static void print_takes(const punch_Controller *controller) {
  printf("\n");
  for (int64_t pass = 1; pass <= punch_Controller_pass_count(controller); pass++) {
    punch_TakeSlice takes = punch_Controller_takes_of_pass(controller, pass);
    for (size_t i = 0; i < takes.size; i++) {
      const punch_Take *take = &takes.data[i];
      printf("pass %" PRId64 ": take %" PRId64 " on %s, from %" PRId64 " to %" PRId64, pass, take->id,
             track_names[take->track], take->start, take->end);
      printf(", punched from %" PRId64 " to %" PRId64 "\n", take->punch_start, take->punch_end);
    }
  }
}

int main(int argc, char **argv) {
  char *rest = "";
  long long block_size = argc > 1 ? strtoll(argv[1], &rest, 10) : 256;
  if (argc > 2 || *rest || block_size < 1 || block_size > UINT32_MAX) {
    fprintf(stderr, "usage: demo [BLOCK_SIZE]\n");
    return 2;
  }

  // The largest block is the size that the device was opened with, since it never delivers more.
  punch_Controller controller;
  punch_Controller_new(TRACK_COUNT, block_size, SHORTEST_LOOP, &controller);

  // All memory is set aside before the song rolls, so that no block allocates, even to print. A real workstation
  // would lock it too.
  static char printed[BUFSIZ];
  setvbuf(stdout, printed, _IOLBF, sizeof printed);
  if (punch_Controller_reserve(&controller, MOST_TAKES, MOST_INSTRUCTIONS).kind != punch_NothingOrBadReservation_ok) {
    fprintf(stderr, "the session is too large to reserve for\n");
    punch_drop_Controller(&controller);
    return 1;
  }

  Workstation workstation = {0};
  punch_Event events[SCRIPT_SIZE];
  Presses presses = {events, 0};
  while (workstation.time < SESSION_LENGTH) {
    add_presses(&presses, workstation.time, block_size);
    run_block(&workstation, &controller, block_size, &presses);
  }

  print_takes(&controller);
  punch_drop_Controller(&controller);
}
