// Tests the built library through its C interface.
#include "testing.h"

// A workstation may have logged or stored these numbers.
_Static_assert(punch_Flaw_outside_block == 0 && punch_Flaw_out_of_order == 1 && punch_Flaw_bad_position == 2 &&
                 punch_Flaw_unknown_track == 3 && punch_Flaw_bad_span == 4 && punch_Flaw_bad_count_in == 5 &&
                 punch_Flaw_unknown_kind == 6 && punch_Flaw_block_too_large == 7 && punch_Flaw_loop_too_short == 8,
               "the flaws keep their numbers");
_Static_assert(punch_command_set_handles == 13, "set_handles is kind 13");
_Static_assert(punch_command_hold_live == 14 && punch_command_hold_playback == 15 && punch_command_clear_hold == 16,
               "the holds are kinds 14, 15 and 16");

// README.md gives these sizes.
_Static_assert(punch_largest_reservation == 16777216, "a reservation is of at most 16,777,216");
_Static_assert(sizeof(punch_Instruction) == 80, "an instruction is 80 bytes");
_Static_assert(sizeof(punch_Take) == 64, "a take is 64 bytes");
_Static_assert(offsetof(punch_Take, is_open) == 40 && offsetof(punch_Take, punch_start) == 48,
               "a take's punch comes after its older fields");

// Arms track 0, and records the first block.
static void begin_take(punch_Controller *controller, uint32_t block_size) {
  punch_Event record[] = {{0, {.kind = punch_command_arm, .arm = 0}}, {0, {.kind = punch_command_record}}};
  process(controller, block_size, record, COUNT(record));
}

static void test_a_bad_event_is_refused_and_the_song_goes_on(void) {
  punch_Controller controller;
  punch_Controller_new(2, UINT32_MAX, 0, &controller);

  punch_Event play[] = {{10, {.kind = punch_command_play}}};
  punch_InstructionSlice instructions = process(&controller, 64, play, COUNT(play));
  EXPECT(instructions.size == 1 && instructions.data[0].offset == 10);
  EXPECT(instructions.data[0].action.kind == punch_Action_play);

  punch_Event bad[] = {
    {0, {.kind = punch_command_stop}},
    {1, {.kind = punch_command_locate, .locate = INT64_MIN}},
  };
  EXPECT(is_refused(&controller, 64, bad, COUNT(bad), 1, punch_Flaw_bad_position));

  EXPECT(process(&controller, 64, NULL, 0).size == 0);
  EXPECT(punch_Controller_position(&controller) == 54 + 64);
  punch_drop_Controller(&controller);
}

static void test_an_unknown_kind_is_refused_and_the_take_goes_on(void) {
  punch_Controller controller;
  punch_Controller_new(1, UINT32_MAX, 0, &controller);
  begin_take(&controller, 64);

  for (int kind = 17; kind <= UINT8_MAX; kind++) {
    punch_Event bad[] = {{0, {.kind = punch_command_stop}}, {1, {.kind = (uint8_t)kind}}};
    EXPECT(is_refused(&controller, 64, bad, COUNT(bad), 1, punch_Flaw_unknown_kind));
  }

  EXPECT(process(&controller, 64, NULL, 0).size == 0);
  const punch_Take *take = only_take(&controller);
  EXPECT(take->is_open && has_spans(take, 0, 0, 128, 128));
  punch_drop_Controller(&controller);
}

static void test_an_error_code_for_a_size_is_refused_and_the_take_goes_on(void) {
  punch_Controller controller;
  punch_Controller_new(1, 4096, 24000, &controller);
  begin_take(&controller, 512);

  EXPECT(is_refused(&controller, -32, NULL, 0, -1, punch_Flaw_block_too_large));

  EXPECT(process(&controller, 4096, NULL, 0).size == 0);
  const punch_Take *take = only_take(&controller);
  EXPECT(take->is_open && has_spans(take, 0, 0, 512 + 4096, 512 + 4096));
  punch_drop_Controller(&controller);
}

static void test_a_loop_of_one_sample_is_refused_and_the_take_goes_on(void) {
  punch_Controller controller;
  punch_Controller_new(1, 4096, 24000, &controller);
  begin_take(&controller, 480);

  punch_Event slip = {0, {.kind = punch_command_set_loop, .set_loop = {480, 481}}};
  EXPECT(is_refused(&controller, 480, &slip, 1, 0, punch_Flaw_loop_too_short));

  EXPECT(process(&controller, 480, NULL, 0).size == 0);
  const punch_Take *take = only_take(&controller);
  EXPECT(take->is_open && has_spans(take, 0, 0, 960, 960));
  punch_drop_Controller(&controller);
}

static void test_record_is_shown_to_be_on_until_a_punch_out(void) {
  punch_Controller controller;
  punch_Controller_new(2, 4096, 100, &controller);
  EXPECT(!punch_Controller_is_record_on(&controller));

  punch_Event record[] = {
    {0, {.kind = punch_command_arm, .arm = 0}},
    {0, {.kind = punch_command_set_punch, .set_punch = {100, 200}}},
    {0, {.kind = punch_command_record}},
  };
  process(&controller, 300, record, COUNT(record));
  EXPECT(punch_Controller_is_record_on(&controller));

  punch_Event punch_out = {0, {.kind = punch_command_punch_out}};
  process(&controller, 1, &punch_out, 1);
  EXPECT(!punch_Controller_is_record_on(&controller));
  punch_drop_Controller(&controller);
}

// Processes a block that gives each track in turn a command of that kind, and then has the other events.
static punch_InstructionSlice process_on_every_track(punch_Controller *controller, uint32_t block_size,
                                                     int track_count, uint8_t kind, const punch_Event *others,
                                                     size_t other_count) {
  punch_Event *events = calloc(track_count + other_count, sizeof *events);
  EXPECT(events);
  for (int track = 0; track < track_count; track++) {
    punch_Command *command = &events[track].command;
    command->kind = kind;
    if (kind == punch_command_arm) command->arm = track;
    if (kind == punch_command_hold_live) command->hold_live = track;
    if (kind == punch_command_hold_playback) command->hold_playback = track;
    if (kind == punch_command_clear_hold) command->clear_hold = track;
  }
  for (size_t i = 0; i < other_count; i++) events[track_count + i] = others[i];

  punch_InstructionSlice instructions = process(controller, block_size, events, track_count + other_count);
  free(events);
  return instructions;
}

// Arms every track, and records whole passes of a loop. Each pass has to leave a take on each track.
static void record_loop(punch_Controller *controller, int track_count, int64_t loop_length,
                        int64_t pass_count, uint32_t block_size) {
  punch_Event record[] = {
    {0, {.kind = punch_command_set_loop, .set_loop = {0, loop_length}}},
    {0, {.kind = punch_command_record}},
  };

  // The first block has to end before the stop, which the largest wouldn't.
  uint32_t first_size = block_size < loop_length ? block_size : loop_length;
  process_on_every_track(controller, first_size, track_count, punch_command_arm, record, COUNT(record));

  int64_t left = loop_length * pass_count - first_size;
  for (; left >= block_size; left -= block_size) process(controller, block_size, NULL, 0);
  punch_Event stop = {(uint32_t)left, {.kind = punch_command_stop}};
  process(controller, block_size, &stop, 1);

  EXPECT(punch_Controller_pass_count(controller) == pass_count);
  for (int64_t pass = 1; pass <= pass_count; pass++) {
    punch_TakeSlice takes = punch_Controller_takes_of_pass(controller, pass);
    EXPECT(takes.size == (size_t)track_count);
    for (int track = 0; track < track_count; track++) {
      const punch_Take *take = &takes.data[track];
      EXPECT(take->track == track && !take->is_open && has_spans(take, 0, 0, loop_length, loop_length));
    }
  }
}

static void test_an_hour_within_the_reserve_never_touches_the_heap(void) {
  enum { TRACKS = 128, PASSES = 450 };
  punch_Controller controller;
  punch_Controller_new(TRACKS, UINT32_MAX, 0, &controller);
  punch_Controller_reserve(&controller, TRACKS * PASSES, 2 * TRACKS + 2);

  long before = heap_calls;
  record_loop(&controller, TRACKS, 8 * 48000 + 1, PASSES, 64);
  EXPECT(before > 0 && heap_calls == before);
  punch_drop_Controller(&controller);
}

// README.md gives these numbers as its way to reserve for a whole session.
static void test_an_hour_of_a_half_second_loop_fits_what_is_reserved_for_it(void) {
  enum { TRACKS = 128, HOUR = 3600 * 48000, LOOP = 24000, BLOCK = 64 };
  punch_Controller controller;
  punch_Controller_new(TRACKS, 4096, 100, &controller);
  EXPECT(punch_Controller_reserve(&controller, 921600, 386).kind == punch_NothingOrBadReservation_ok);

  long before = heap_calls;
  record_loop(&controller, TRACKS, LOOP, HOUR / LOOP, BLOCK);
  EXPECT(heap_calls == before && punch_Controller_takes(&controller).size == 921600);
  punch_drop_Controller(&controller);
}

// The loop begins with the punch and ends in the tail. So each jump closes a take, switches the monitor and
// begins a take on every track, which is the most that one sample can ask of a track.
static void test_the_longest_handles_on_the_most_tracks_stay_within_the_reserve(void) {
  enum { TRACKS = UINT16_MAX, PASSES = 10, LOOP = 24000, BLOCK = 480 };
  punch_Controller controller;
  punch_Controller_new(TRACKS, BLOCK, LOOP, &controller);
  punch_Controller_reserve(&controller, TRACKS * PASSES, 3 * TRACKS + 2);

  punch_Event record[] = {
    {0, {.kind = punch_command_set_handles, .set_handles = {UINT32_MAX, UINT32_MAX}}},
    {0, {.kind = punch_command_set_loop, .set_loop = {0, LOOP}}},
    {0, {.kind = punch_command_set_punch, .set_punch = {0, LOOP / 2}}},
    {0, {.kind = punch_command_record}},
  };

  long before = heap_calls;
  process_on_every_track(&controller, BLOCK, TRACKS, punch_command_arm, record, COUNT(record));
  for (int time = BLOCK; time < PASSES * LOOP; time += BLOCK) {
    size_t instruction_count = process(&controller, BLOCK, NULL, 0).size;
    if (time % LOOP == 0) EXPECT(instruction_count == 3 * TRACKS + 1);
  }
  EXPECT(heap_calls == before);

  punch_TakeSlice takes = punch_Controller_takes(&controller);
  EXPECT(takes.size == TRACKS * PASSES);
  for (size_t id = 0; id < takes.size; id++) EXPECT(has_spans(&takes.data[id], 0, 0, LOOP / 2, LOOP));
  punch_drop_Controller(&controller);
}

// Gives every track a command of that kind, and expects each to be switched to that source and nothing else.
static void expect_all_switched(punch_Controller *controller, size_t track_count, uint8_t kind, punch_Source source) {
  punch_InstructionSlice instructions = process_on_every_track(controller, 480, track_count, kind, NULL, 0);
  EXPECT(instructions.size == track_count);
  for (size_t track = 0; track < track_count; track++) {
    const punch_Action *action = &instructions.data[track].action;
    EXPECT(action->kind == punch_Action_monitor);
    EXPECT(action->monitor.track == (int64_t)track && action->monitor.source == source);
  }
}

static void test_holds_on_the_most_tracks_stay_within_the_reserve(void) {
  enum { TRACKS = UINT16_MAX };
  punch_Controller controller;
  punch_Controller_new(TRACKS, 480, 24000, &controller);
  punch_Controller_reserve(&controller, 0, TRACKS);

  long before = heap_calls;
  expect_all_switched(&controller, TRACKS, punch_command_arm, punch_Source_live);
  expect_all_switched(&controller, TRACKS, punch_command_hold_playback, punch_Source_playback);

  punch_Event play = {0, {.kind = punch_command_play}};
  EXPECT(process(&controller, 480, &play, 1).size == 1);

  expect_all_switched(&controller, TRACKS, punch_command_hold_live, punch_Source_live);
  expect_all_switched(&controller, TRACKS, punch_command_clear_hold, punch_Source_playback);
  EXPECT(heap_calls == before);
  punch_drop_Controller(&controller);
}

static void test_a_reserve_in_the_middle_of_a_take_is_enough_even_after_a_refusal(void) {
  punch_Controller controller;
  punch_Controller_new(1, UINT32_MAX, 0, &controller);

  punch_Event record[] = {
    {0, {.kind = punch_command_arm, .arm = 0}},
    {0, {.kind = punch_command_set_loop, .set_loop = {0, 1}}},
    {0, {.kind = punch_command_record}},
  };
  process(&controller, 1, record, COUNT(record));

  // Each sample closes a take, begins a pass and opens a take. Each block is longer than the last,
  // so that both lists keep outgrowing their memory.
  for (uint32_t block_size = 2; block_size <= 200; block_size++) {
    punch_Controller_reserve(&controller, block_size, 3 * block_size);
    long before = heap_calls;

    punch_Event bad = {block_size, {.kind = punch_command_stop}};
    EXPECT(is_refused(&controller, block_size, &bad, 1, 0, punch_Flaw_outside_block));
    EXPECT(process(&controller, block_size, NULL, 0).size == 3 * block_size);
    EXPECT(heap_calls == before);
  }

  punch_drop_Controller(&controller);
}

static void test_a_wrong_reservation_is_refused_and_the_take_goes_on(void) {
  punch_Controller controller;
  punch_Controller_new(2, 4096, 100, &controller);
  begin_take(&controller, 512);

  const struct {
    uint32_t takes, instructions;
    punch_BadReservation refusal;
  } slips[] = {
    {-1, 256, punch_BadReservation_too_many_takes},
    {256, -1, punch_BadReservation_too_many_instructions},
    {16777217, 0, punch_BadReservation_too_many_takes},
    {0, 16777217, punch_BadReservation_too_many_instructions},
    {-1, -1, punch_BadReservation_too_many_takes},
  };
  for (size_t i = 0; i < COUNT(slips); i++) {
    long before = heap_calls;
    punch_NothingOrBadReservation result = punch_Controller_reserve(&controller, slips[i].takes, slips[i].instructions);
    EXPECT(result.kind == punch_NothingOrBadReservation_failed && result.failed == slips[i].refusal);
    EXPECT(heap_calls == before);

    punch_InstructionSlice instructions = punch_Controller_instructions(&controller);
    EXPECT(instructions.size == 3 && instructions.data[0].action.kind == punch_Action_play);
    EXPECT(instructions.data[1].action.kind == punch_Action_monitor);
    EXPECT(instructions.data[1].action.monitor.source == punch_Source_live);
    EXPECT(instructions.data[2].action.kind == punch_Action_capture);
  }

  punch_Event stop = {100, {.kind = punch_command_stop}};
  process(&controller, 512, &stop, 1);
  const punch_Take *take = only_take(&controller);
  EXPECT(!take->is_open && has_spans(take, 0, 0, 612, 612));
  punch_drop_Controller(&controller);
}

static void test_the_largest_and_smallest_reservations_are_accepted(void) {
  const struct { uint32_t takes, instructions; } counts[] = {{16777216, 0}, {0, 16777216}, {0, 0}};
  for (size_t i = 0; i < COUNT(counts); i++) {
    punch_Controller controller;
    punch_Controller_new(2, 4096, 100, &controller);
    punch_NothingOrBadReservation result =
      punch_Controller_reserve(&controller, counts[i].takes, counts[i].instructions);
    EXPECT(result.kind == punch_NothingOrBadReservation_ok);
    punch_drop_Controller(&controller);
  }
}

static void test_the_most_tracks_lose_nothing_past_the_reserve(void) {
  punch_Controller controller;
  punch_Controller_new(UINT16_MAX, UINT32_MAX, 0, &controller);
  punch_Controller_reserve(&controller, 10, 10);
  record_loop(&controller, UINT16_MAX, 48000, 10, 512);
  punch_drop_Controller(&controller);
}

static void test_the_largest_block_holds_a_million_passes(void) {
  punch_Controller controller;
  punch_Controller_new(1, UINT32_MAX, 0, &controller);
  record_loop(&controller, 1, 1, 1000000, UINT32_MAX);
  punch_drop_Controller(&controller);
}

int main(void) {
  punch_use_allocator(&counting_allocator);
  test_a_bad_event_is_refused_and_the_song_goes_on();
  test_an_unknown_kind_is_refused_and_the_take_goes_on();
  test_an_error_code_for_a_size_is_refused_and_the_take_goes_on();
  test_a_loop_of_one_sample_is_refused_and_the_take_goes_on();
  test_record_is_shown_to_be_on_until_a_punch_out();
  test_an_hour_within_the_reserve_never_touches_the_heap();
  test_an_hour_of_a_half_second_loop_fits_what_is_reserved_for_it();
  test_the_longest_handles_on_the_most_tracks_stay_within_the_reserve();
  test_holds_on_the_most_tracks_stay_within_the_reserve();
  test_a_reserve_in_the_middle_of_a_take_is_enough_even_after_a_refusal();
  test_a_wrong_reservation_is_refused_and_the_take_goes_on();
  test_the_largest_and_smallest_reservations_are_accepted();
  test_the_most_tracks_lose_nothing_past_the_reserve();
  test_the_largest_block_holds_a_million_passes();
}
