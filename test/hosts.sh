#!/bin/sh
# Builds the library for C, and runs the programs in hosts/c against it.
set -eu

stet build --lib c plow.stet -o dist/c

# An argument that's tested in the entry point aborts the console if it's wrong. Only the calls that
# describe the library's own codes may have one, so that no order can.
may_abort=$(sed -n 's|^// \([A-Za-z_.]*\) may stop:.* entry point.*|\1|p' dist/c/plow.h | tr '\n' ' ')
if [ "$may_abort" != 'Problem.describe Reason.describe ' ]; then
  echo "These calls abort on a bad argument: $may_abort" >&2
  exit 1
fi

# A console's OK macro needs each call that can be refused to return a plow_<Type>OrProblem. Only
# an outlook doesn't, since its refusal also names a step.
if grep '^static inline plow_[A-Za-z]*OrProblem[^ ]' dist/c/plow.h >&2; then
  echo "Those calls return a type that the OK macro can't take" >&2
  exit 1
fi

compile() {
  cc -O2 -Wall -Wextra -Werror -iquote dist/c "hosts/c/$1.c" dist/c/plow_rt.c dist/c/libplow.a -pthread -o "dist/$1"
}

compile tests
dist/tests

compile scale
dist/scale

# The demo's night has a ridge, a truck that runs out, and a lane that refreezes for want of salt.
compile console
dist/console > dist/night.txt
grep -q 'Mill Street is blocked by a ridge' dist/night.txt
grep -q '116 kg of salt spread, 244 kg SHORT' dist/night.txt
grep -q 'Farm Road lane 0 is due another pass: meltwater has refrozen' dist/night.txt

# Its outlook sees all three coming.
grep -q '^04:10 on  *Mill Street would be blocked' dist/night.txt
grep -q '^07:00 The pass on Farm Road lane 0 would be 244 kg short' dist/night.txt
grep -q '^10:05 on  *Farm Road lane 0: meltwater has refrozen' dist/night.txt
