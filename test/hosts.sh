#!/bin/sh
# Builds the library for C, and runs the programs in hosts/c against it.
set -eu

fail() {
  echo "$1" >&2
  exit 1
}

# Builds a program, whose source is in hosts/c unless another folder is given.
compile() {
  cc -O2 -Wall -Wextra -Werror -iquote dist/c "${2:-hosts/c}/$1.c" dist/c/plow_rt.c dist/c/libplow.a -pthread -o "dist/$1"
}

# Plays a copy of the console that a sed command has changed, and saves what it prints.
play_variant() {
  sed "$2" hosts/c/console.c > "dist/$1.c"
  if cmp -s hosts/c/console.c "dist/$1.c"; then fail "$2 no longer changes the console"; fi
  compile "$1" dist
  "dist/$1" > "dist/$1.txt"
}

# Prints the report for one time, from a night's printout.
report() { sed -n "/^$1 Grams/,/The truck has/p" "dist/$2.txt"; }

expect_line() { grep -q "$1" dist/night.txt || fail "The console printed no line like: $1"; }

stet build --lib c plow.stet -o dist/c

# An argument that's tested in the entry point aborts the console if it's wrong. Only the calls that
# describe the library's own codes may have one, so that no order can.
may_abort=$(sed -n 's|^// \([A-Za-z_.]*\) may stop:.* entry point.*|\1|p' dist/c/plow.h | tr '\n' ' ')
[ "$may_abort" = 'Problem.describe Reason.describe ' ] || fail "These calls abort on a bad argument: $may_abort"

# A console's OK macro needs each call that can be refused to return a plow_<Type>OrProblem. Only
# an outlook doesn't, since its refusal also names a step.
if grep '^static inline plow_[A-Za-z]*OrProblem[^ ]' dist/c/plow.h >&2; then
  fail "Those calls return a type that the OK macro can't take"
fi

compile tests
dist/tests

compile scale
dist/scale

compile console
dist/console > dist/night.txt
diff hosts/c/night.txt dist/night.txt >&2 || fail "The console no longer prints hosts/c/night.txt"

# The demo's night has a ridge, a truck that runs out, and a lane that refreezes for want of salt.
expect_line 'Mill Street is blocked by a ridge'
expect_line '116 kg of salt spread, 244 kg SHORT'
expect_line 'Farm Road lane 0 is due another pass: meltwater has refrozen'

# Its outlook sees all three coming.
expect_line '^04:10 on  *Mill Street would be blocked'
expect_line '^07:00 The pass on Farm Road lane 0 would be 244 kg short'
expect_line '^10:05 on  *Farm Road lane 0: meltwater has refrozen'

# The weather changes at 06:00 and at 10:00, and those reports come after it.
report 10:00 night | grep -q '! Highway 9 lane 0 .*close to freezing' || fail "10:00 has no weak brine"
report 06:00 night | grep -q 'Highway 9 lane 1' || fail "There's no report at 06:00"
if report 06:00 night | grep '! Highway 9 lane 1' >&2; then fail "That warning is over by 06:00"; fi

# A lane that's too cold for salt isn't due a pass.
play_variant bitter 's/{0, -140}/{0, -230}/'
[ "$(report 12:00 bitter | grep -c "! .* it's too cold for salt")" = 3 ] || fail "12:00 isn't too cold on 3 lanes"
if report 12:00 bitter | grep 'due' >&2; then fail "Those lanes are too cold for a pass"; fi

# Every report agrees with the outlook, even with one in each minute, a pass in the last minute, or
# the kinds of step that the demo's plan doesn't have.
play_variant each_minute 's/% (2 \* HOUR) == 0/% 1 == 0/'
play_variant last_pass 's/{420, FARM_ROAD/{720, FARM_ROAD/'
play_variant every_kind '/size_t size = 0;/r hosts/c/other_steps.inc'
for night in night bitter each_minute last_pass every_kind; do
  awk -f hosts/c/check_night.awk "dist/$night.txt"
done

# Prints the README's block of this language that has this number, counting from 1.
readme_block() {
  awk -v fence="\`\`\`$1" -v number="$2" '/^```/ { inside = $0 == fence && ++seen == number; next } inside' README.md
}

# The README's examples run as shown.
for number in 1 2; do
  readme_block c $number > dist/example.c
  compile example dist
  dist/example > dist/example.txt || fail "The README's example $number was refused"
  readme_block text $number | diff - dist/example.txt >&2 || fail "The README's example $number prints something else"
done
