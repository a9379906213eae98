// The one check that the C tests use.
#ifndef EXPECT_H
#define EXPECT_H

#include <stdio.h>
#include <stdlib.h>

#define EXPECT(condition) \
  ((condition) ? (void)0  \
               : (printf("%s:%d: expected %s\n", __FILE__, __LINE__, #condition), exit(1)))

#endif
