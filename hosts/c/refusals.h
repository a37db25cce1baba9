// Gives a block to the controller, and follows README.md's advice if it's refused. It never allocates.
#pragma once
#include "punch.h"

// The presses that are waiting to be given. Add each block's own after any that are still here.
typedef struct {
  punch_Event *events;
  size_t count;
} Presses;

// Tells the engineer that a press was left out, why, and whether a `record` went with it.
typedef void TellEngineer(punch_Flaw flaw, bool is_record_left_out);

// Moves a press back to its place among the earlier ones, after any that have the same offset. Sorting them all would
// put a `record` at offset -1 behind the `stop` that followed it.
static void move_into_order(Presses *presses, size_t index) {
  punch_Event late = presses->events[index];
  for (; index > 0 && presses->events[index - 1].offset > late.offset; index--) {
    presses->events[index] = presses->events[index - 1];
  }
  presses->events[index] = late;
}

// Leaves out a refused press and every `record`, which could now record over the wrong place. Returns whether there
// was a `record`.
static bool leave_out(Presses *presses, size_t refused) {
  bool has_record = false;
  size_t kept = 0;
  for (size_t i = 0; i < presses->count; i++) {
    if (presses->events[i].command.kind == punch_command_record) {
      has_record = true;
    } else if (i != refused) {
      presses->events[kept++] = presses->events[i];
    }
  }
  presses->count = kept;
  return has_record;
}

// Drops the presses that were given, and holds the rest for the start of the next block. If that's empty, they're
// refused and held again.
static void hold_the_rest(Presses *presses, size_t given) {
  presses->count -= given;
  for (size_t i = 0; i < presses->count; i++) {
    presses->events[i] = (punch_Event){.offset = 0, .command = presses->events[given + i].command};
  }
}

// Processes a block, and leaves in `presses` just those that are held for the next. Returns false if the block is
// too large. The presses are then as they were, to be given again with a true size.
static bool process_presses(punch_Controller *controller, uint32_t block_size, Presses *presses,
                            TellEngineer *tell_engineer) {
  size_t given = presses->count;
  for (;;) {
    punch_NothingOrBadEvent result =
      punch_Controller_process(controller, block_size, (punch_EventSlice){presses->events, given});
    if (result.kind == punch_NothingOrBadEvent_ok) break;

    switch (result.failed.flaw) {
      case punch_Flaw_block_too_large:
        return false;
      case punch_Flaw_outside_block:
        given = result.failed.index;
        break;
      case punch_Flaw_out_of_order:
        move_into_order(presses, result.failed.index);
        break;
      default: {
        bool is_record_left_out = leave_out(presses, result.failed.index);
        tell_engineer(result.failed.flaw, is_record_left_out);
        given = presses->count;
      }
    }
  }

  hold_the_rest(presses, given);
  return true;
}
