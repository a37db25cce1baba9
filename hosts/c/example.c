#include <inttypes.h>
#include <stdio.h>
#include "punch.h"

int main(void) {
  // Tracks 0 to 7, blocks of up to 4,096 samples, and loops of at least half a second at 48 kHz.
  punch_Controller controller;
  punch_Controller_new(8, 4096, 24000, &controller);

  // Reserve for the whole session before rolling. Here that's up to 8,000 passes on all 8 tracks, which is over
  // an hour of the shortest loop, with changes on up to 16 samples of a block.
  punch_NothingOrBadReservation room = punch_Controller_reserve(&controller, 8000 * 8, 16 * (3 * 8 + 2));
  if (room.kind == punch_NothingOrBadReservation_failed) return 1;

  // Each event begins with its offset in the block.
  punch_Event events[] = {
    {0, {.kind = punch_command_arm, .arm = 3}},
    {0, {.kind = punch_command_set_punch, .set_punch = {.start = 100, .end = 400}}},
    {10, {.kind = punch_command_record}},
  };
  punch_NothingOrBadEvent result = punch_Controller_process(&controller, 512, (punch_EventSlice){events, 3});
  if (result.kind == punch_NothingOrBadEvent_failed) puts("refused");  // README.md's "Limits and refusals" has advice.

  punch_InstructionSlice instructions = punch_Controller_instructions(&controller);
  for (size_t i = 0; i < instructions.size; i++) {
    const punch_Action *action = &instructions.data[i].action;
    printf("at %3" PRIu32 ": ", instructions.data[i].offset);
    switch (action->kind) {
      case punch_Action_play: printf("play from %" PRId64 "\n", action->play.start); break;
      case punch_Action_stop: puts("stop"); break;
      case punch_Action_click: puts("click"); break;
      case punch_Action_monitor:
        puts(action->monitor.source == punch_Source_live ? "hear live" : "hear playback");
        break;
      case punch_Action_capture: printf("capture track %" PRId64 "\n", action->capture.track); break;
      case punch_Action_close_take:
        printf("close the take from %" PRId64 " to %" PRId64 "\n", action->close_take.start, action->close_take.end);
        break;
    }
  }

  punch_drop_Controller(&controller);
}
