// Tests README.md's advice on refusals, by a caller that follows it.
#include "refusals.h"
#include "testing.h"

enum { BLOCK = 512, LARGEST_BLOCK = 4096, MOST_PRESSES = 256 };

static const punch_Event arm = {0, {.kind = punch_command_arm, .arm = 0}};
static const punch_Event record = {0, {.kind = punch_command_record}};

typedef struct {
  punch_Controller controller;
  Presses presses;
  punch_Event room[MOST_PRESSES];
} Caller;

// What the engineer was told of the latest block.
static struct {
  size_t refusals;
  punch_Flaw last_flaw;
} told;

static void tell_engineer(punch_Flaw flaw) {
  told.refusals++;
  told.last_flaw = flaw;
}

static void begin(Caller *caller) {
  punch_Controller_new(2, LARGEST_BLOCK, 100, &caller->controller);
  caller->presses = (Presses){caller->room, 0};
}

static punch_InstructionSlice give(Caller *caller, uint32_t block_size, const punch_Event *events, size_t count) {
  EXPECT(caller->presses.count + count <= MOST_PRESSES);
  for (size_t i = 0; i < count; i++) caller->room[caller->presses.count++] = events[i];
  told.refusals = 0;
  EXPECT(process_presses(&caller->controller, block_size, &caller->presses, tell_engineer));
  return punch_Controller_instructions(&caller->controller);
}

static void expect_nothing_recorded(const punch_Controller *controller) {
  EXPECT(punch_Controller_pass_count(controller) == 0 && punch_Controller_takes(controller).size == 0);
  EXPECT(!punch_Controller_is_record_on(controller));
}

static void test_record_is_left_out_with_a_refused_event(void) {
  const struct {
    punch_Command command;
    punch_Flaw flaw;
  } slips[] = {
    {{.kind = punch_command_locate, .locate = -5}, punch_Flaw_bad_position},
    {{.kind = punch_command_set_punch, .set_punch = {200, 100}}, punch_Flaw_bad_span},
    {{.kind = punch_command_set_loop, .set_loop = {0, 1}}, punch_Flaw_loop_too_short},
  };
  for (size_t i = 0; i < COUNT(slips); i++) {
    Caller caller;
    begin(&caller);
    punch_Event events[] = {arm, {0, slips[i].command}, record};
    punch_NothingOrBadEvent result =
      punch_Controller_process(&caller.controller, BLOCK, (punch_EventSlice){events, COUNT(events)});
    EXPECT(result.kind == punch_NothingOrBadEvent_failed);
    EXPECT(result.failed.index == 1 && result.failed.flaw == slips[i].flaw);

    punch_InstructionSlice instructions = give(&caller, BLOCK, events, COUNT(events));
    expect_nothing_recorded(&caller.controller);
    EXPECT(instructions.size == 1 && instructions.data[0].offset == 0);
    EXPECT(instructions.data[0].action.kind == punch_Action_monitor);
    EXPECT(instructions.data[0].action.monitor.source == punch_Source_live);
    EXPECT(told.refusals == 1 && told.last_flaw == slips[i].flaw);
    punch_drop_Controller(&caller.controller);
  }
}

static void test_a_block_that_is_too_large_keeps_its_presses(void) {
  Caller caller;
  begin(&caller);
  caller.room[caller.presses.count++] = arm;
  caller.room[caller.presses.count++] = record;
  EXPECT(!process_presses(&caller.controller, -32, &caller.presses, tell_engineer));

  give(&caller, BLOCK, NULL, 0);
  punch_TakeSlice takes = punch_Controller_takes(&caller.controller);
  EXPECT(takes.size == 1 && has_spans(&takes.data[0], 0, 0, BLOCK, BLOCK));
  punch_drop_Controller(&caller.controller);
}

int main(void) {
  test_a_block_that_is_too_large_keeps_its_presses();
  test_record_is_left_out_with_a_refused_event();
}
