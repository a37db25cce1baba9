// What the C tests share.
#pragma once
#include <stdio.h>
#include <stdlib.h>
#include "punch.h"

#define COUNT(array) (sizeof(array) / sizeof((array)[0]))

#define EXPECT(condition) \
  do { \
    if (!(condition)) { \
      fprintf(stderr, "%s:%d: failed: %s\n", __FILE__, __LINE__, #condition); \
      exit(1); \
    } \
  } while (0)

static inline punch_InstructionSlice process(punch_Controller *controller, uint32_t block_size,
                                             const punch_Event *events, size_t event_count) {
  punch_EventSlice slice = {events, event_count};
  EXPECT(punch_Controller_process(controller, block_size, slice).kind == punch_NothingOrBadEvent_ok);
  return punch_Controller_instructions(controller);
}

// Returns whether the block is refused for that event and flaw, and leaves no instructions.
static inline bool is_refused(punch_Controller *controller, uint32_t block_size, const punch_Event *events,
                              size_t event_count, int64_t index, punch_Flaw flaw) {
  punch_EventSlice slice = {events, event_count};
  punch_NothingOrBadEvent result = punch_Controller_process(controller, block_size, slice);
  return result.kind == punch_NothingOrBadEvent_failed && result.failed.index == index && result.failed.flaw == flaw &&
         punch_Controller_instructions(controller).size == 0;
}

static inline bool has_spans(const punch_Take *take, int64_t start, int64_t punch_start, int64_t punch_end,
                             int64_t end) {
  return take->start == start && take->punch_start == punch_start && take->punch_end == punch_end && take->end == end;
}

static inline const punch_Take *only_take(const punch_Controller *controller) {
  punch_TakeSlice takes = punch_Controller_takes(controller);
  EXPECT(takes.size == 1);
  return &takes.data[0];
}

static long heap_calls;

static void *counted_malloc(size_t size) { return heap_calls++, malloc(size); }
static void *counted_calloc(size_t size) { return heap_calls++, calloc(1, size); }
static void *counted_realloc(void *block, size_t size) { return heap_calls++, realloc(block, size); }
static void counted_free(void *block) { heap_calls++, free(block); }

static const punch_Allocator counting_allocator = {
  .allocate = counted_malloc,
  .allocate_zeros = counted_calloc,
  .resize = counted_realloc,
  .release = counted_free,
};
