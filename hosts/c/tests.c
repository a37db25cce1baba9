// Tests the built library through its C interface.
#include <stdio.h>
#include <stdlib.h>
#include "punch.h"

#define COUNT(array) (sizeof(array) / sizeof((array)[0]))

#define EXPECT(condition) \
  do { \
    if (!(condition)) { \
      fprintf(stderr, "%s:%d: failed: %s\n", __FILE__, __LINE__, #condition); \
      exit(1); \
    } \
  } while (0)

static punch_InstructionSlice process(punch_Controller *controller, uint32_t block_size,
                                      const punch_Event *events, size_t event_count) {
  punch_EventSlice slice = {events, event_count};
  EXPECT(punch_Controller_process(controller, block_size, slice).kind == punch_NothingOrBadEvent_ok);
  return punch_Controller_instructions(controller);
}

static void test_a_bad_event_is_refused_and_the_song_goes_on(void) {
  punch_Controller controller;
  punch_Controller_new(2, &controller);

  punch_Event play[] = {{10, {.kind = punch_Command_play}}};
  punch_InstructionSlice instructions = process(&controller, 64, play, COUNT(play));
  EXPECT(instructions.size == 1 && instructions.data[0].offset == 10);
  EXPECT(instructions.data[0].action.kind == punch_Action_play);

  punch_Event bad[] = {
    {0, {.kind = punch_Command_stop}},
    {1, {.kind = punch_Command_locate, .locate = INT64_MIN}},
  };
  punch_NothingOrBadEvent result =
    punch_Controller_process(&controller, 64, (punch_EventSlice){bad, COUNT(bad)});
  EXPECT(result.kind == punch_NothingOrBadEvent_failed);
  EXPECT(result.failed.index == 1 && result.failed.flaw == punch_Flaw_bad_position);
  EXPECT(punch_Controller_instructions(&controller).size == 0);

  EXPECT(process(&controller, 64, NULL, 0).size == 0);
  EXPECT(punch_Controller_position(&controller) == 54 + 64);
  punch_drop_Controller(&controller);
}

int main(void) {
  test_a_bad_event_is_refused_and_the_song_goes_on();
}
