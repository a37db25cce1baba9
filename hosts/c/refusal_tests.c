// Tests README.md's advice on refusals, by a caller that follows it.
#include "refusals.h"
#include "testing.h"

enum { BLOCK = 512, LARGEST_BLOCK = 4096, MOST_PRESSES = 256 };

static const punch_Event arm = {0, {.kind = punch_command_arm, .arm = 0}};
static const punch_Event record = {0, {.kind = punch_command_record}};

typedef struct {
  punch_Controller controller;
  Presses presses;
  punch_Event room[MOST_PRESSES];
} Caller;

// What the engineer was told of the latest block.
static struct {
  size_t refusals;
  punch_Flaw last_flaw;
  bool is_record_left_out;
} told;

static void tell_engineer(punch_Flaw flaw, bool is_record_left_out) {
  told.refusals++;
  told.is_record_left_out |= is_record_left_out;
  told.last_flaw = flaw;
}

static void begin(Caller *caller) {
  punch_Controller_new(2, LARGEST_BLOCK, 100, &caller->controller);
  caller->presses = (Presses){caller->room, 0};
}

static punch_InstructionSlice give(Caller *caller, uint32_t block_size, const punch_Event *events, size_t count) {
  EXPECT(caller->presses.count + count <= MOST_PRESSES);
  for (size_t i = 0; i < count; i++) caller->room[caller->presses.count++] = events[i];
  told.refusals = 0;
  told.is_record_left_out = false;
  EXPECT(process_presses(&caller->controller, block_size, &caller->presses, tell_engineer));
  return punch_Controller_instructions(&caller->controller);
}

static void expect_nothing_recorded(const punch_Controller *controller) {
  EXPECT(punch_Controller_pass_count(controller) == 0 && punch_Controller_takes(controller).size == 0);
  EXPECT(!punch_Controller_is_record_on(controller));
}

static void test_record_is_left_out_with_a_refused_event(void) {
  const struct {
    punch_Command command;
    punch_Flaw flaw;
  } slips[] = {
    {{.kind = punch_command_locate, .locate = -5}, punch_Flaw_bad_position},
    {{.kind = punch_command_set_punch, .set_punch = {200, 100}}, punch_Flaw_bad_span},
    {{.kind = punch_command_set_loop, .set_loop = {0, 1}}, punch_Flaw_loop_too_short},
  };
  for (size_t i = 0; i < COUNT(slips); i++) {
    Caller caller;
    begin(&caller);
    punch_Event events[] = {arm, {0, slips[i].command}, record};
    EXPECT(is_refused(&caller.controller, BLOCK, events, COUNT(events), 1, slips[i].flaw));

    punch_InstructionSlice instructions = give(&caller, BLOCK, events, COUNT(events));
    expect_nothing_recorded(&caller.controller);
    EXPECT(instructions.size == 1 && instructions.data[0].offset == 0);
    EXPECT(instructions.data[0].action.kind == punch_Action_monitor);
    EXPECT(instructions.data[0].action.monitor.source == punch_Source_live);
    EXPECT(told.refusals == 1 && told.last_flaw == slips[i].flaw && told.is_record_left_out);
    punch_drop_Controller(&caller.controller);
  }
}

static void test_a_stop_that_is_stamped_early_closes_the_take_in_the_next_block(void) {
  for (int empty_blocks = 0; empty_blocks <= 2; empty_blocks++) {
    Caller caller;
    begin(&caller);
    give(&caller, BLOCK, (punch_Event[]){arm, record}, 2);
    give(&caller, BLOCK, &(punch_Event){-1, {.kind = punch_command_stop}}, 1);
    for (int i = 0; i < empty_blocks; i++) give(&caller, 0, NULL, 0);
    give(&caller, BLOCK, NULL, 0);

    const punch_Take *take = only_take(&caller.controller);
    EXPECT(!take->is_open && has_spans(take, 0, 0, 1024, 1024));
    punch_drop_Controller(&caller.controller);
  }
}

static void test_a_held_record_does_not_outlast_the_stop_that_followed_it(void) {
  Caller caller;
  begin(&caller);
  give(&caller, BLOCK, &arm, 1);
  give(&caller, BLOCK, (punch_Event[]){{-1, record.command}, {100, {.kind = punch_command_stop}}}, 2);
  give(&caller, BLOCK, NULL, 0);
  expect_nothing_recorded(&caller.controller);
  EXPECT(caller.presses.count == 0);
  punch_drop_Controller(&caller.controller);
}

static void test_a_press_that_is_out_of_order_is_moved_to_its_place(void) {
  Caller caller;
  begin(&caller);
  punch_Event set_tail = {0, {.kind = punch_command_set_handles, .set_handles = {.tail = 30}}};
  give(&caller, BLOCK, (punch_Event[]){arm, set_tail, record}, 3);

  punch_Event swapped[] = {{300, {.kind = punch_command_stop}}, {100, {.kind = punch_command_punch_out}}};
  give(&caller, BLOCK, swapped, COUNT(swapped));
  EXPECT(told.refusals == 0 && caller.presses.count == 0);

  const punch_Take *take = only_take(&caller.controller);
  EXPECT(!take->is_open && has_spans(take, 0, 0, 612, 642));
  EXPECT(punch_Controller_position(&caller.controller) == 812);
  punch_drop_Controller(&caller.controller);
}

// Gives two blocks. The second has a `record` at offset -1, which is held for the third.
static void begin_with_a_held_record(Caller *caller) {
  begin(caller);
  give(caller, BLOCK, &arm, 1);
  give(caller, BLOCK, &(punch_Event){-1, record.command}, 1);
  EXPECT(told.refusals == 0);
}

static void test_a_held_record_begins_a_take_in_the_next_block(void) {
  Caller caller;
  begin_with_a_held_record(&caller);
  give(&caller, BLOCK, NULL, 0);
  give(&caller, BLOCK, NULL, 0);

  const punch_Take *take = only_take(&caller.controller);
  EXPECT(take->is_open && has_spans(take, 0, 0, 1024, 1024));
  punch_drop_Controller(&caller.controller);
}

static void test_a_held_record_is_left_out_with_a_slip_in_the_next_block(void) {
  Caller caller;
  begin_with_a_held_record(&caller);
  give(&caller, BLOCK, &(punch_Event){100, {.kind = punch_command_locate, .locate = -5}}, 1);
  EXPECT(told.refusals == 1 && told.last_flaw == punch_Flaw_bad_position && told.is_record_left_out);

  give(&caller, BLOCK, NULL, 0);
  EXPECT(told.refusals == 0);
  expect_nothing_recorded(&caller.controller);
  punch_drop_Controller(&caller.controller);
}

static void test_a_block_that_is_too_large_keeps_its_presses(void) {
  Caller caller;
  begin(&caller);
  caller.room[caller.presses.count++] = arm;
  caller.room[caller.presses.count++] = record;
  EXPECT(!process_presses(&caller.controller, -32, &caller.presses, tell_engineer));

  give(&caller, BLOCK, NULL, 0);
  const punch_Take *take = only_take(&caller.controller);
  EXPECT(has_spans(take, 0, 0, BLOCK, BLOCK));
  punch_drop_Controller(&caller.controller);
}

static uint64_t random_state;

static uint32_t below(uint32_t limit) {
  random_state = random_state * 6364136223846793005u + 1442695040888963407u;
  return (random_state >> 33) % limit;
}

// A press, and whether it's one that the controller can never carry out.
typedef struct {
  punch_Event event;
  bool is_slip;
} Press;

static Press random_press(uint32_t offset) {
  static const punch_Command good[] = {
    {.kind = punch_command_record},
    {.kind = punch_command_record},
    {.kind = punch_command_record},
    {.kind = punch_command_stop},
    {.kind = punch_command_stop},
    {.kind = punch_command_punch_out},
    {.kind = punch_command_play},
    {.kind = punch_command_locate, .locate = 20},
    {.kind = punch_command_arm, .arm = 0},
    {.kind = punch_command_arm, .arm = 1},
    {.kind = punch_command_disarm, .disarm = 1},
    {.kind = punch_command_set_punch, .set_punch = {30, 60}},
    {.kind = punch_command_clear_punch},
    {.kind = punch_command_set_loop, .set_loop = {0, 100}},
    {.kind = punch_command_set_count_in, .set_count_in = {2, 10}},
    {.kind = punch_command_set_handles, .set_handles = {5, 5}},
  };
  static const punch_Command slips[] = {
    {.kind = punch_command_locate, .locate = -5},
    {.kind = punch_command_arm, .arm = 2},
    {.kind = punch_command_disarm, .disarm = -1},
    {.kind = punch_command_hold_live, .hold_live = 2},
    {.kind = punch_command_set_punch, .set_punch = {200, 100}},
    {.kind = punch_command_set_loop, .set_loop = {5, 5}},
    {.kind = punch_command_set_loop, .set_loop = {0, 1}},
    {.kind = punch_command_set_count_in, .set_count_in = {0, 10}},
    {.kind = 200},
  };
  bool is_slip = below(8) == 0;
  return (Press){{offset, is_slip ? slips[below(COUNT(slips))] : good[below(COUNT(good))]}, is_slip};
}

static uint32_t random_offset(uint32_t block_size) {
  if (block_size > 0 && below(10) > 0) return below(block_size);
  const uint32_t wrong[] = {-1, -1 - below(100), block_size, block_size + below(1000), INT32_MAX};
  return wrong[below(COUNT(wrong))];
}

// A caller that knows beforehand which presses should take effect, and when, so it's never refused.
typedef struct {
  punch_Controller controller;
  Press held[MOST_PRESSES];
  size_t held_count;
} PlainCaller;

// Returns how many slips were left out.
static size_t give_plainly(PlainCaller *plain, uint32_t block_size, const Press *own, size_t own_count) {
  Press presses[MOST_PRESSES];
  size_t count = 0;
  for (size_t i = 0; i < plain->held_count; i++) presses[count++] = plain->held[i];
  for (size_t i = 0; i < own_count; i++) presses[count++] = own[i];

  bool has_slip = false;
  for (size_t i = 0; i < count && presses[i].event.offset < block_size; i++) has_slip |= presses[i].is_slip;

  // A `record` that's left out is never refused for its offset, so nothing is held behind it.
  size_t kept = 0;
  for (size_t i = 0; i < count; i++) {
    if (!has_slip || presses[i].event.command.kind != punch_command_record) presses[kept++] = presses[i];
  }

  size_t fitting = 0, slips = 0;
  for (; fitting < kept && presses[fitting].event.offset < block_size; fitting++) slips += presses[fitting].is_slip;

  punch_Event events[MOST_PRESSES];
  size_t event_count = 0;
  for (uint32_t offset = 0; offset < block_size; offset++) {
    for (size_t i = 0; i < fitting; i++) {
      if (presses[i].event.offset == offset && !presses[i].is_slip) events[event_count++] = presses[i].event;
    }
  }
  process(&plain->controller, block_size, events, event_count);

  plain->held_count = 0;
  for (size_t i = fitting; i < kept; i++) {
    plain->held[plain->held_count++] = (Press){{0, presses[i].event.command}, presses[i].is_slip};
  }
  return slips;
}

static void expect_same_session(const punch_Controller *one, const punch_Controller *other) {
  EXPECT(punch_Controller_is_record_on(one) == punch_Controller_is_record_on(other));
  EXPECT(punch_Controller_position(one) == punch_Controller_position(other));

  punch_InstructionSlice given = punch_Controller_instructions(one), due = punch_Controller_instructions(other);
  EXPECT(given.size == due.size);
  for (size_t i = 0; i < due.size; i++) {
    EXPECT(given.data[i].offset == due.data[i].offset && given.data[i].action.kind == due.data[i].action.kind);
  }

  punch_TakeSlice takes = punch_Controller_takes(one), expected = punch_Controller_takes(other);
  EXPECT(takes.size == expected.size);
  for (size_t id = 0; id < expected.size; id++) {
    const punch_Take *take = &takes.data[id], *right = &expected.data[id];
    EXPECT(take->track == right->track && take->pass == right->pass && take->is_open == right->is_open);
    EXPECT(has_spans(take, right->start, right->punch_start, right->punch_end, right->end));
  }
}

// Runs a session whose presses come in any order, with slips and wrong offsets among them, beside a plain caller.
static void check_random_session(void) {
  Caller caller;
  begin(&caller);
  PlainCaller plain = {.held_count = 0};
  punch_Controller_new(2, LARGEST_BLOCK, 100, &plain.controller);

  for (int block = 0; block < 30; block++) {
    uint32_t block_size = below(below(2) ? 4 : 61);
    Press presses[MOST_PRESSES];
    punch_Event events[MOST_PRESSES];
    size_t count = below(7);
    for (size_t i = 0; i < count; i++) {
      presses[i] = random_press(random_offset(block_size));
      events[i] = presses[i].event;
    }

    bool was_record_on = punch_Controller_is_record_on(&caller.controller);
    size_t take_count = punch_Controller_takes(&caller.controller).size;
    give(&caller, block_size, events, count);

    // Harm: a block that isn't carried out as the engineer meant it never begins a recording.
    if (told.refusals > 0 && !was_record_on) {
      EXPECT(!punch_Controller_is_record_on(&caller.controller));
      EXPECT(punch_Controller_takes(&caller.controller).size == take_count);
    }

    // Harm: no press waits past the next block that has a sample.
    if (block_size > 0) EXPECT(caller.presses.count <= count);

    EXPECT(told.refusals == give_plainly(&plain, block_size, presses, count));
    expect_same_session(&caller.controller, &plain.controller);
  }

  // Harm: however it's stamped, a last stop has ended the recording one sample into the next block.
  give(&caller, BLOCK, &(punch_Event){random_offset(BLOCK), {.kind = punch_command_stop}}, 1);
  give(&caller, 1, NULL, 0);
  EXPECT(!punch_Controller_is_record_on(&caller.controller));
  punch_TakeSlice takes = punch_Controller_takes(&caller.controller);
  for (size_t id = 0; id < takes.size; id++) EXPECT(!takes.data[id].is_open);

  punch_drop_Controller(&plain.controller);
  punch_drop_Controller(&caller.controller);
}

int main(void) {
  for (int session = 0; session < 20000; session++) check_random_session();
  test_a_block_that_is_too_large_keeps_its_presses();
  test_record_is_left_out_with_a_refused_event();
  test_a_stop_that_is_stamped_early_closes_the_take_in_the_next_block();
  test_a_held_record_does_not_outlast_the_stop_that_followed_it();
  test_a_press_that_is_out_of_order_is_moved_to_its_place();
  test_a_held_record_begins_a_take_in_the_next_block();
  test_a_held_record_is_left_out_with_a_slip_in_the_next_block();
}
