// What the test programs use to check the library's answers.
#include <stdio.h>
#include <stdlib.h>

#include "plow.h"

#define EXPECT(condition) \
  do { \
    if (!(condition)) { \
      fprintf(stderr, "%s:%d: failed: %s\n", __FILE__, __LINE__, #condition); \
      exit(1); \
    } \
  } while (0)

// Gives what a call returned, and fails the test if the call was refused.
#define OK(type, call) \
  ({ \
    plow_##type##OrProblem answer = (call); \
    EXPECT(answer.kind == plow_##type##OrProblem_ok); \
    answer.ok; \
  })

#define DO(call) EXPECT((call).kind == plow_NothingOrProblem_ok)

#define REFUSED(type, call, problem) \
  do { \
    plow_##type##OrProblem answer = (call); \
    EXPECT(answer.kind == plow_##type##OrProblem_failed && answer.failed == plow_Problem_##problem); \
  } while (0)
