// Counts the library's blocks in any program that it's linked with, and fails one that ends with
// some still held.
#include "blocks.h"

#include "expect.h"
#include "lunch.h"

int64_t blocks_held;

static void *counted(void *block) {
  EXPECT(block);
  blocks_held++;
  return block;
}

static void *allocate(size_t size) { return counted(malloc(size)); }
static void *allocate_zeros(size_t size) { return counted(calloc(1, size)); }

static void *resize(void *block, size_t size) {
  return block ? realloc(block, size) : allocate(size);
}

static void release(void *block) {
  blocks_held -= block != NULL;
  free(block);
}

__attribute__((constructor)) static void start_counting(void) {
  static const lunch_Allocator counting = {
      .allocate = allocate, .allocate_zeros = allocate_zeros, .resize = resize, .release = release};
  lunch_use_allocator(&counting);
}

__attribute__((destructor)) static void expect_none_held(void) {
  if (blocks_held == 0) return;
  fputs("the library's memory wasn't all freed\n", stderr);
  _Exit(1);
}
