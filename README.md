# Snow Behind the Plow

A library for a dispatcher's console in C, for practicing a long storm. The console keeps the map and the route orders. The library piles up snow on each lane, packs it under traffic, pushes it sideways with each blade, and dilutes salt until the meltwater freezes again. It reports lane conditions, truck supplies and ridges across junctions, and warns where another pass is due.

Its rates are round numbers for practice, and haven't been fitted to a real storm.

## Build it, and play a night's storm

    stet release plow.stet --lib c -o out
    cc -O2 -iquote out hosts/c/console.c out/plow_rt.c out/libplow.a -pthread -o out/console
    out/console

[hosts/c/console.c](hosts/c/console.c) is a small console to start from, and out/plow.h describes every call.

## Call it

```c
#include <stdio.h>
#include "plow.h"

int main(void) {
  const plow_FreezingPoint brine[] = {
      {.strength = 0, .temperature = 0},
      {.strength = 233, .temperature = -211},  // 23.3% salt freezes at -21.1 C.
  };
  plow_StormOrProblem made = plow_Storm_new((plow_FreezingPointSlice){brine, 2});
  if (made.kind != plow_StormOrProblem_ok) return 1;
  plow_Storm *storm = &made.ok;

  // Roads and trucks are numbered from 0. This is 250 m of two lanes, and an empty truck.
  const int64_t widths_cm[] = {400, 400};
  if (plow_Storm_add_road(storm, 250, (plow_IntSlice){widths_cm, 2}).kind != plow_IntOrProblem_ok) return 1;
  if (plow_Storm_add_truck(storm, 8000000).kind != plow_IntOrProblem_ok) return 1;

  // A centimeter of snow falls in an hour, on pavement at -5 C.
  plow_LaneId lane = {.road = 0, .lane = 0};
  if (plow_Storm_set_weather(storm, &lane, 1000, -50).kind != plow_NothingOrProblem_ok) return 1;
  if (plow_Storm_advance(storm, 60).kind != plow_NothingOrProblem_ok) return 1;

  plow_Pass pass = {.truck = 0, .lane = lane, .blade = plow_Blade_right, .salt_rate = 0};
  if (plow_Storm_make_pass(storm, &pass).kind != plow_PassReportOrProblem_ok) return 1;

  plow_WarningList warnings = plow_Storm_warnings(storm);
  for (size_t i = 0; i < warnings.size; i++) {
    plow_Str advice = plow_Reason_describe(warnings.data[i].reason);
    printf("Lane %d: %.*s\n", (int)warnings.data[i].lane.lane, (int)advice.size, advice.data);
  }

  plow_drop_WarningList(&warnings);
  plow_drop_Storm(storm);
}
```
It prints `Lane 1: a ridge lies in the lane, so plow it`.

| To | Call `plow_Storm_…` |
|-|-|
| Set up | `new`, `add_road`, `add_junction`, `add_truck` |
| Change the conditions | `set_weather`, `set_traffic`, `set_junction_traffic` |
| Carry out orders | `load_salt`, `make_pass`, `clear_junction` |
| Let time pass | `advance`, `clock` |
| See the result | `lane`, `junction`, `truck`, `road`, `warnings`, `blocked_junctions` |

- **Units** are whole numbers: grams, minutes and tenths of a degree Celsius. Snowfall is in grams per square meter per hour, where 1,000 is about a centimeter.
- **Left and right** are the map's, whichever way a truck drives. Lanes are numbered from the left, and each road has a shoulder on both sides.
- **A bad number is refused** with a `plow_Problem`, which `plow_Problem_describe` puts in words. A `blade`, `side` or other code that isn't one of its type's constants aborts the process, as does running out of memory.
- **Free** the storm and the two kinds of list with their `plow_drop_…` functions. Don't use a storm from another thread while a call changes it.

Three days on 5,000 lanes take about 1.5 seconds.

## When a lane refreezes
Weights here are per square meter.
- A lane is `glazed` if it has 100 g of glaze, or if it has less than 50 g of water but 50 g of water and glaze together. That comes before every other surface, and the lane is warned of as `refrozen` unless a ridge or deep snow comes first.
- A lane with 50 g of water that's less than 1 °C above its freezing point is warned of `weak_brine`, whatever its surface is called. That's the last of the reasons, and a lane gets one warning at most.

[NOTES.md](NOTES.md) has all the rates and thresholds.

## What's proved
- No snow is lost. What fell on a road equals what's on its lanes, across its junctions, in its banks and run off.
- A lowered blade leaves no loose snow or ridge on its lane. The neighboring lane or shoulder on the ordered side gains exactly what the lane lost, and every other lane and shoulder holds what it did.
- A truck spreads what was ordered or else all that it has, so an empty one spreads nothing. The lane gains what the truck loses, and all the salt that was loaded is on a truck, on a lane or counted as lost to the roadside.
- In a step of one minute, a lane gains refrozen ice only if it began colder than the supplied table's freezing point for its brine. In a step of any length, it gains none unless plain water would freeze there. No other call refreezes anything.
- A lane with 50 g of water and glaze together on each square meter is never called `dry`. It has a warning if less than 50 g of that is water, or if it's colder than its brine's freezing point, however much or little snow lies on it.
- A lane is also warned of if it's `glazed`, if its ice, ridge or loose snow has reached the threshold, or if it has 50 g of water and is less than 1 °C above its freezing point. A lane with no snow, ice or water never is.
- The junctions that are listed are exactly those that count as blocked.
- A refused call changes nothing, and nothing overflows or indexes out of range.

out/plow.h lists the two `every method` claims of `Storm` under "not proved". They say that the freezing table never changes, and that only `advance` changes a lane's glaze. The header is mistaken: both are proved for each call that they cover, as `stet prove --list-claims` shows, and a release fails if a call breaks either.

## What's only tested
- That a long step equals many one-minute steps, which carries the exact refreezing rule over to long ones, and that a lane which is cold enough does refreeze.
- That the snow counted as fallen matches the forecast, and how fast it melts, packs, drains and scatters.
- How a shoulder's snow is shared with its junctions, when one counts as blocked, and that a raised blade leaves a lane alone.
- Which name a surface gets, beyond not being `dry`, which reason a warning gives, and the copying of figures into reports.
- The C interface, by the programs in hosts/c, which test/hosts.sh runs.
