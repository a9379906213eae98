#ifndef BLOCKS_H
#define BLOCKS_H

#include <stdint.h>

// How many blocks the library has allocated and not yet freed, which blocks.c counts.
extern int64_t blocks_held;

#endif
