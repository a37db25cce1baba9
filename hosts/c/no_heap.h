// Put ahead of a program, this fails it if any of its blocks touches the heap.
#include "testing.h"

__attribute__((constructor)) static void count_heap_calls(void) { punch_use_allocator(&counting_allocator); }

static punch_NothingOrBadEvent process_without_heap(punch_Controller *controller, uint32_t block_size,
                                                    punch_EventSlice events) {
  long before = heap_calls;
  punch_NothingOrBadEvent result = punch_Controller_process(controller, block_size, events);
  EXPECT(before > 0 && heap_calls == before);
  return result;
}

#define punch_Controller_process process_without_heap
