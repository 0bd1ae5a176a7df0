# Snow Behind the Plow

This library lets county dispatchers practice a long storm before the first real one. Their console, written in C, keeps the map and the route orders, and supplies the weather. The library piles up snow on each lane, packs it under traffic, pushes it sideways with each blade, and dilutes salt until the meltwater freezes again. It reports on lanes, trucks and junctions, and warns where another pass is due.

## Build it
These commands build the library, and run a small console that prints the outlook for a night's storm and then plays it.

    stet release plow.stet --lib c -o out
    cc -O2 -iquote out hosts/c/console.c out/plow_rt.c out/libplow.a -pthread -o out/console
    out/console

[hosts/c/console.c](hosts/c/console.c) is a good start for your own console, and out/plow.h describes every call. Each example below is a whole program, which builds in the same way.

## Run a storm
This lets snow fall on one of two lanes for an hour, plows that lane, and prints the warnings.

```c
#include <stdio.h>
#include "plow.h"

int main(void) {
  const plow_FreezingPoint brine[] = {
      {.strength = 0, .temperature = 0},
      {.strength = 233, .temperature = -211},  // 23.3% salt freezes at -21.1 C.
  };
  plow_StormOrProblem made = plow_Storm_new((plow_FreezingPointSlice){brine, 2});
  if (made.kind != plow_StormOrProblem_ok) return 1;
  plow_Storm *storm = &made.ok;

  // Roads and trucks are numbered from 0. This is 250 m of two lanes, and an empty truck.
  const int64_t widths_cm[] = {400, 400};
  if (plow_Storm_add_road(storm, 250, (plow_IntSlice){widths_cm, 2}).kind != plow_IntOrProblem_ok) return 1;
  if (plow_Storm_add_truck(storm, 8000000).kind != plow_IntOrProblem_ok) return 1;

  // A centimeter of snow falls in an hour, on pavement at -5 C.
  plow_LaneId lane = {.road = 0, .lane = 0};
  if (plow_Storm_set_weather(storm, &lane, 1000, -50).kind != plow_NothingOrProblem_ok) return 1;
  if (plow_Storm_advance(storm, 60).kind != plow_NothingOrProblem_ok) return 1;

  plow_Pass pass = {.truck = 0, .lane = lane, .blade = plow_Blade_right, .salt_rate = 0};
  if (plow_Storm_make_pass(storm, &pass).kind != plow_PassReportOrProblem_ok) return 1;

  plow_WarningList warnings = plow_Storm_warnings(storm);
  for (size_t i = 0; i < warnings.size; i++) {
    plow_Str advice = plow_Reason_describe(warnings.data[i].reason);
    printf("Lane %d: %.*s\n", (int)warnings.data[i].lane.lane, (int)advice.size, advice.data);
  }

  plow_drop_WarningList(&warnings);
  plow_drop_Storm(storm);
}
```
It prints:
```text
Lane 1: a ridge lies in the lane, so plow it
```

| To | Call `plow_Storm_…` |
|-|-|
| Set up | `new`, `add_road`, `add_junction`, `add_truck` |
| Change the conditions | `set_weather`, `set_traffic`, `set_junction_traffic` |
| Carry out orders | `load_salt`, `make_pass`, `clear_junction` |
| Let time pass | `advance`, `clock` |
| See the result | `lane`, `junction`, `truck`, `road`, `warnings`, `blocked_junctions` |
| Try a plan first | `outlook` |

- The library counts in whole grams, minutes and tenths of a degree Celsius. Snowfall is in grams per square meter per hour, and salt is spread in grams per square meter.
- Left and right are the map's, whichever way a truck drives, and they have the same codes as sides and as blades. Lanes are numbered from the left.
- A call with a bad number or code is refused with a `plow_Problem`, which `plow_Problem_describe` puts in words. If you leave out a blade it's raised, but a side or a step's kind that's left out is refused.
- Free the storm, each list and each outlook with its `plow_drop_…` function. Don't use a storm from another thread while a call changes it.

## Try a plan first
An outlook says what would happen if a plan were carried out. This one looks four hours ahead, at a plan with one pass by a truck that nobody has loaded.

```c
#include <stdio.h>
#include "plow.h"

int main(void) {
  const plow_FreezingPoint brine[] = {{.strength = 0, .temperature = 0}, {.strength = 233, .temperature = -211}};
  plow_StormOrProblem made = plow_Storm_new((plow_FreezingPointSlice){brine, 2});
  if (made.kind != plow_StormOrProblem_ok) return 1;
  plow_Storm *storm = &made.ok;

  const int64_t widths_cm[] = {400, 400};
  if (plow_Storm_add_road(storm, 250, (plow_IntSlice){widths_cm, 2}).kind != plow_IntOrProblem_ok) return 1;
  if (plow_Storm_add_truck(storm, 8000000).kind != plow_IntOrProblem_ok) return 1;

  plow_LaneId lane = {.road = 0, .lane = 0};
  const plow_Step plan[] = {
      {.minute = 0, .kind = plow_StepKind_set_weather, .lane = lane, .snowfall = 1000, .pavement = -50},
      {.minute = 180, .kind = plow_StepKind_make_pass, .truck = 0, .lane = lane,
       .blade = plow_Blade_right, .salt_rate = 20},
  };
  plow_OutlookOrRefusal answer = plow_Storm_outlook(storm, 240, (plow_StepSlice){plan, 2});
  if (answer.kind != plow_OutlookOrRefusal_ok) return 1;
  plow_Outlook *outlook = &answer.ok;

  for (size_t i = 0; i < outlook->lane_spells.size; i++) {
    plow_LaneSpell spell = outlook->lane_spells.data[i];
    plow_Str advice = plow_Reason_describe(spell.reason);
    printf("Lane %d from minute %d", (int)spell.lane.lane, (int)spell.first_minute);
    if (spell.over_at.is_some) printf(" to %d", (int)spell.over_at.value);
    printf(": %.*s\n", (int)advice.size, advice.data);
  }

  for (size_t i = 0; i < outlook->shortfalls.size; i++) {
    plow_Shortfall shortfall = outlook->shortfalls.data[i];
    printf("Step %d would be %d g short\n", (int)shortfall.step, (int)shortfall.grams);
  }

  plow_drop_Outlook(outlook);
  plow_drop_Storm(storm);
}
```
It prints:
```text
Lane 0 from minute 150 to 180: the snow is deep, so plow it
Lane 1 from minute 180: a ridge lies in the lane, so plow it
Step 1 would be 20000 g short
```

Each step has a minute on the exercise's clock, from now to the end of the span inclusive. It works as the call of the same name does, and plow.h lists the fields that each kind reads. You can list the steps in any order. They're carried out by minute, and within a minute as listed.

A *spell* is an unbroken run of minutes in which a lane has the same warning, or a junction is blocked. It lasts from `first_minute` until just before `over_at`, which is none if it's still on at the end. An outlook also gives the passes that would run short, and each truck's salt at the end.

A refused outlook gives a `plow_Refusal`, which has the problem and the number of any step at fault, counting from 0.

## Warnings
A lane gets one warning at most, which is the first that fits in this table. Weights here and below are per square meter. A lane *needs salt* if its surface is `glazed` or `packed`, or if it has 50 g of water that's less than 1 °C above its freezing point. [NOTES.md](NOTES.md) says how surfaces are named, and gives the rates of melting and traffic.

| Reason | When it's given | Its advice |
|-|-|-|
| `ridge` | The lane has a ridge of 250 g. | Plow it. |
| `deep_snow` | It has 2,500 g of loose snow and ridge together. | Plow it. |
| `too_cold` | It needs salt, but its pavement is less than 1 °C above the freezing table's last row, or colder. | Warn drivers. |
| `loose_snow` | It needs salt, and has 250 g of loose snow and ridge together. | Plow it and then salt it, which one pass can do. |
| `refrozen` | It's `glazed`. | Salt it. |
| `packed_ice` | It's `packed`. | Salt it and then plow. |
| `weak_brine` | It needs salt only for its water. | Salt it. |

A warning also gives the lane's last pass that lowered a blade or spread some salt, if it has had one. A junction is listed as blocked when it has 5 kg of ridge for each meter of its width.

### The wait after salting
When a pass spreads at least 10 g, its lane begins a wait of 20 minutes, so that a second truck isn't sent before the salt has worked. After a pass at minute 110, the table's last four reasons are hidden from 110 to 129. What counts is the salt that left the truck, and lighter passes don't add up. Another such pass begins the 20 minutes again, and nothing else ends or lengthens a wait.

A lane keeps its warning in a wait while it's icy with too little water to be wet, or is still freezing. So one that was frozen solid often stays on the list for a minute or two. NOTES.md has the exact figures.

## Limits
- The rates are round numbers for practice, and haven't been fitted to a real storm.
- The library is for the storm, and not the thaw. Banks and junction ridges don't melt, and only traffic dries a lane.
- A blade never takes salt, so salting just ahead of the plow wastes none. On a real road it would.
- A lane is the same from end to end, so a bridge or a partly plowed stretch should be a road of its own.
- A pass takes no time, and a truck can be anywhere. Travel, reloading times, fuel and drivers' hours are left to the console.
- A lane that's right at a threshold can go on and off the list of warnings. A wait allows 0.2 °C for rounding in the freezing point, but on a lane of less than 20 m² that may not be enough.
- A road is 1 to 50,000 m long, with 1 to 32 lanes of 1 to 20 m. An exercise lasts up to 366 days, and an outlook sees up to 4,320 minutes ahead within those. plow.h has constants for these limits, and for those on weather, traffic and salt rates.
- The process aborts if it runs out of memory, or if a `describe` call is given a code that the library doesn't have.
- Three days on 5,000 lanes take about a second, and a day's outlook for them takes about half a second.

## What's proved
The proofs are about the Stet source, and stop at the C interface.

- **No snow or salt is lost.** A road gets just the snow that was set to fall on it, and all the salt that was loaded is on a truck, on a lane or counted as gone to the roadside.
- **A pass does just what was ordered.** What its blade takes lands next door, on the ordered side, and a side's code never means the opposite blade. The truck spreads what was ordered or else all that it has, and the report is true.
- **A wet lane refreezes just when it's colder than the supplied table says.** Only `advance` changes glaze, and no call changes the table.
- **One long `advance` gives the same exercise as several short ones,** and time changes no truck, weather, traffic or last pass.
- **A call succeeds just when it's within the rules and limits,** and a refused one changes nothing. The calls that add, load, set or clear something change only that. No order can crash the library.
- **Reports give the exercise's own figures,** with the table's freezing points and the surfaces that NOTES.md names. A slippery lane is never called `dry`.
- **Warnings, waits and blocked junctions follow the rules above exactly,** and each place is listed once, in order. Separate proofs show that the lanes in NOTES.md always have a warning, that a bare lane never does, that salt is only advised where it can work, and that a wait hides only advice to salt.
- **An outlook comes true,** or is refused just as its rules say, and asking for one changes nothing. Its spells are whole runs of minutes, in order.

out/plow.h marks the two claims about the table and glaze as "not proved". The header is mistaken, as `stet prove --list-claims` shows.

## What's only tested
- How much melts, freezes, drains, packs and scatters in a minute is only tested, and so is where on the road it and the falling snow end up. Random roads are compared with a slow, plain model of the rates. Tests also check that a short bridge behaves as a long road does, and that a mirrored map gives the mirror image.
- Tests show that a wait changes no weight as time passes. They also show that in steady weather from -2 to -13 °C, traffic doesn't bring a wet lane of 20 m² or more back onto the list in its wait.
- Which problem a refused call gives is only tested, though an outlook is proved to pass on the same one.
- Tests check the reasons' sentences, the limits in the problems' sentences, and that following a warning's advice takes its reason away, unless that's `too_cold`.
- test/hosts.sh tests the C interface, the sample console, the examples above, and the speed and totals of a whole county's storm.

To run all the checks, use `stet prove --thorough` and then `stet test --thorough --scripts`.

## If your console is from an older version
Rebuild it against the new plow.h. In early versions, sides and the kinds of step had other codes. Their names are the same, but a console that wrote or saved them as numbers has to convert those.
