# Snow Behind the Plow

A library for a dispatcher's console in C, for practicing a long storm. The console keeps the map and the route orders. The library piles up snow on each lane, packs it under traffic, pushes it sideways with each blade, and dilutes salt until the meltwater freezes again. It reports lane conditions, truck supplies and ridges across junctions, and warns where another pass is due. It can also try a plan against the forecast, before the trucks go out.

Its rates are round numbers for practice, and haven't been fitted to a real storm.

It's for the storm itself, and not the thaw that follows. Banks and junction ridges don't melt, and only traffic dries a lane.

## Build it
These commands build the library, and run a small console that prints the outlook for a night's storm and then plays it.

    stet release plow.stet --lib c -o out
    cc -O2 -iquote out hosts/c/console.c out/plow_rt.c out/libplow.a -pthread -o out/console
    out/console

[hosts/c/console.c](hosts/c/console.c) is a good start for your own console, and out/plow.h describes every call. Each example below is a whole program, which builds in the same way.

## Run a storm
This lets snow fall on one of two lanes for an hour, plows that lane, and prints the warnings.

```c
#include <stdio.h>
#include "plow.h"

int main(void) {
  const plow_FreezingPoint brine[] = {
      {.strength = 0, .temperature = 0},
      {.strength = 233, .temperature = -211},  // 23.3% salt freezes at -21.1 C.
  };
  plow_StormOrProblem made = plow_Storm_new((plow_FreezingPointSlice){brine, 2});
  if (made.kind != plow_StormOrProblem_ok) return 1;
  plow_Storm *storm = &made.ok;

  // Roads and trucks are numbered from 0. This is 250 m of two lanes, and an empty truck.
  const int64_t widths_cm[] = {400, 400};
  if (plow_Storm_add_road(storm, 250, (plow_IntSlice){widths_cm, 2}).kind != plow_IntOrProblem_ok) return 1;
  if (plow_Storm_add_truck(storm, 8000000).kind != plow_IntOrProblem_ok) return 1;

  // A centimeter of snow falls in an hour, on pavement at -5 C.
  plow_LaneId lane = {.road = 0, .lane = 0};
  if (plow_Storm_set_weather(storm, &lane, 1000, -50).kind != plow_NothingOrProblem_ok) return 1;
  if (plow_Storm_advance(storm, 60).kind != plow_NothingOrProblem_ok) return 1;

  plow_Pass pass = {.truck = 0, .lane = lane, .blade = plow_Blade_right, .salt_rate = 0};
  if (plow_Storm_make_pass(storm, &pass).kind != plow_PassReportOrProblem_ok) return 1;

  plow_WarningList warnings = plow_Storm_warnings(storm);
  for (size_t i = 0; i < warnings.size; i++) {
    plow_Str advice = plow_Reason_describe(warnings.data[i].reason);
    printf("Lane %d: %.*s\n", (int)warnings.data[i].lane.lane, (int)advice.size, advice.data);
  }

  plow_drop_WarningList(&warnings);
  plow_drop_Storm(storm);
}
```
It prints:
```text
Lane 1: a ridge lies in the lane, so plow it
```

| To | Call `plow_Storm_…` |
|-|-|
| Set up | `new`, `add_road`, `add_junction`, `add_truck` |
| Change the conditions | `set_weather`, `set_traffic`, `set_junction_traffic` |
| Carry out orders | `load_salt`, `make_pass`, `clear_junction` |
| Let time pass | `advance`, `clock` |
| See the result | `lane`, `junction`, `truck`, `road`, `warnings`, `blocked_junctions` |
| Try a plan first | `outlook` |

- The library counts in whole grams, minutes and tenths of a degree Celsius. Snowfall is in grams per square meter per hour, and salt is spread in grams per square meter.
- Left and right are the map's, whichever way a truck drives, and they have the same codes as sides and as blades. Lanes are numbered from the left.
- A call with a bad number or code is refused with a `plow_Problem`, which `plow_Problem_describe` puts in words. If you leave out a blade it's raised, but a side or a step's kind that's left out is refused.
- Free the storm, each list and each outlook with its `plow_drop_…` function. Don't use a storm from another thread while a call changes it.

## Try a plan first
An outlook says what would happen if a plan were carried out. This one looks four hours ahead, at a plan with one pass by a truck that nobody has loaded.

```c
#include <stdio.h>
#include "plow.h"

int main(void) {
  const plow_FreezingPoint brine[] = {{.strength = 0, .temperature = 0}, {.strength = 233, .temperature = -211}};
  plow_StormOrProblem made = plow_Storm_new((plow_FreezingPointSlice){brine, 2});
  if (made.kind != plow_StormOrProblem_ok) return 1;
  plow_Storm *storm = &made.ok;

  const int64_t widths_cm[] = {400, 400};
  if (plow_Storm_add_road(storm, 250, (plow_IntSlice){widths_cm, 2}).kind != plow_IntOrProblem_ok) return 1;
  if (plow_Storm_add_truck(storm, 8000000).kind != plow_IntOrProblem_ok) return 1;

  plow_LaneId lane = {.road = 0, .lane = 0};
  const plow_Step plan[] = {
      {.minute = 0, .kind = plow_StepKind_set_weather, .lane = lane, .snowfall = 1000, .pavement = -50},
      {.minute = 180, .kind = plow_StepKind_make_pass, .truck = 0, .lane = lane,
       .blade = plow_Blade_right, .salt_rate = 20},
  };
  plow_OutlookOrRefusal answer = plow_Storm_outlook(storm, 240, (plow_StepSlice){plan, 2});
  if (answer.kind != plow_OutlookOrRefusal_ok) return 1;
  plow_Outlook *outlook = &answer.ok;

  for (size_t i = 0; i < outlook->lane_spells.size; i++) {
    plow_LaneSpell spell = outlook->lane_spells.data[i];
    plow_Str advice = plow_Reason_describe(spell.reason);
    printf("Lane %d from minute %d", (int)spell.lane.lane, (int)spell.first_minute);
    if (spell.over_at.is_some) printf(" to %d", (int)spell.over_at.value);
    printf(": %.*s\n", (int)advice.size, advice.data);
  }

  for (size_t i = 0; i < outlook->shortfalls.size; i++) {
    plow_Shortfall shortfall = outlook->shortfalls.data[i];
    printf("Step %d would be %d g short\n", (int)shortfall.step, (int)shortfall.grams);
  }

  plow_drop_Outlook(outlook);
  plow_drop_Storm(storm);
}
```
It prints:
```text
Lane 0 from minute 150 to 180: the snow is deep, so plow it
Lane 1 from minute 180: a ridge lies in the lane, so plow it
Step 1 would be 20000 g short
```

Each step has a minute on the exercise's clock, from now to the end of the span inclusive. It works as the call of the same name does, and plow.h lists the fields that each kind reads. You can list the steps in any order. They're carried out by minute, and within a minute as listed.

A *spell* is an unbroken run of minutes in which a lane has the same warning, or a junction is blocked. It lasts from `first_minute` until just before `over_at`, which is none if it's still on at the end. An outlook also gives the passes that would run short, and each truck's salt at the end.

A refused outlook gives a `plow_Refusal`, which has the problem and the number of any step at fault, counting from 0.

## When a lane ices over
Weights here are per square meter, and "ice" is packed ice and glaze together.
- A lane is `glazed` if it has 100 g of glaze, or if it has less than 50 g of water but 50 g of water and glaze together. That comes before every other surface, and the lane is warned of as `refrozen` unless a ridge or deep snow comes first, another reason takes its place, or it's in a wait (below).
- Otherwise it's `packed` if it has 100 g of ice, or less than 50 g of water but 50 g of water and ice together, and is warned of as `packed_ice` in the same way.
- A lane with 50 g of water that's less than 1 °C above its freezing point is warned of `weak_brine`, whatever its surface is called. That comes after the other reasons, and a lane gets one warning at most.
- With 250 g of loose snow and ridge together, `loose_snow` takes the place of those three reasons. Its advice is to plow and then salt, which one pass can do.
- On pavement that's less than 1 °C above the freezing table's last row, or colder, `too_cold` takes the place of all four. Its advice is to warn drivers, since a pass with salt wouldn't make the lane safe.

## The wait after salting
A salted lane gets 20 minutes for the salt to work. In that wait it's left off the warnings if its reason would be `refrozen`, `packed_ice`, `weak_brine` or `loose_snow`, so that a second truck isn't sent behind the first. Its weights and surface are as they would have been, so `plow_Storm_lane` may still call it `glazed`.
- **It begins at once,** with a pass that spreads at least 10 g on each square meter, whatever the blade does. After a pass at minute 110 it covers 110 to 129. What counts is the salt that left the truck, and lighter passes don't add up.
- **Another such pass** begins the 20 minutes again. No other pass ends or lengthens the wait, and it's that lane's alone.
- **A ridge, deep snow and `too_cold`** are warned of, wait or no wait.
- **Two kinds of lane keep their warning in a wait.** One has 50 g of ice and less than 50 g of water, so a lane that was frozen solid stays on the list until its salt has melted 50 g, which is often a minute or two. The other has 50 g of water and glaze together, and its pavement is at least 0.2 °C below the `freezing_point` in its report, so its salt isn't enough. A warning's `last_pass` shows that a truck has just been there.
- **A lane that's right at a threshold can still go on and off the list,** in a wait or outside one. The 0.2 °C only stops rounding from doing that to the freezing point in a wait, and on a lane of less than 20 m² it may not be enough.
- **An outlook** follows a wait that's already running, and those that its plan begins.

[NOTES.md](NOTES.md) has all the rates and thresholds.

## What's proved
Weights here are per square meter, and "ice" is packed ice and glaze together.

The proofs are about the Stet source. They stop at the C interface, and don't cover running out of memory. As time passes, they say that nothing is lost from a road and when glaze grows, but not how much melts or moves, or where it goes. That's only tested (below).

**Snow and salt**
- No snow is lost. A road gets just the snow that was set to fall on its lanes, in whole grams. All of it is on a lane, across a junction, in a bank or counted as runoff.
- No salt is lost. All that was loaded is on a truck, on a lane or counted as gone to the roadside.
- A lowered blade takes all the loose snow and ridge, and half the packed ice if the lane has 50 g of water. A raised blade moves nothing.
- What a blade takes lands on the ordered side, as a ridge on the next lane or else on the shoulder. There each junction gets its share by width.
- A truck spreads what was ordered or else all that it has, so an empty one spreads nothing. The lane gains what the truck loses.
- A pass becomes its lane's last pass if it lowered a blade or spread some salt.
- Apart from these things and its lane's wait (below), a pass changes nothing. Its report says what it moved, spread and fell short by.

**Time and refreezing**
- One long `advance` gives exactly the same exercise as shorter ones that add up to it.
- Time changes no truck, weather, traffic or last pass.
- A lane gains glaze only in a minute that it begins colder than its brine's freezing point. If it has water on it then, it does gain some. No call but `advance` changes glaze.
- Freezing points come from the supplied table, which no call changes. Salt never makes water freeze at a warmer temperature than the table's first row. That row is from -1.0 to +1.0 °C, so no lane's freezing point is above +1.0 °C, and no unsalted lane's is below -1.0 °C.

**Orders**
- A call succeeds just when what it names exists and its numbers and codes are within the limits. A load must also fit its truck, a junction must fit along its side of the road, and a table must follow the rule in NOTES.md.
- A refused call changes nothing.
- Left and right have the same codes as sides and as blades. A blade of 0 is raised, and a side of 0 is refused.
- No order can overflow a number, index out of range or otherwise crash the library.
- Adding a road, a junction or a truck adds a bare one of the given size, returns its number, and changes nothing else.
- `load_salt` and the three setters change just what they name. `clear_junction` just moves that junction's ridge to the bank.

**Reports and surfaces**
- Each figure in a lane, junction, truck or road report is the exercise's own.
- A lane's surface is named by the rule in NOTES.md, and doesn't depend on a wait.
- A lane is never called `dry` if it has 50 g of water and ice together, or 250 g of snow, ridge and ice together.

**Warnings**
- The lanes that are warned of are exactly those that are due a pass or too cold for salt, by the rules in NOTES.md. Each is listed once, in order, with its own reason and last pass.
- These lanes always have a warning, even in a wait:
  - One with 2,500 g of loose snow and ridge together. Its reason is `ridge` or `deep_snow`.
  - One with 50 g of water and glaze together that's at least 0.2 °C below the freezing point in its report, however much snow lies on it.
  - One with 50 g of ice and less than 50 g of water.
- Outside a wait, so does every `glazed` or `packed` lane, and every lane with 50 g of water that's less than 1 °C above its freezing point.
- A lane with no snow, ice or water never has a warning.
- No lane gets a reason to salt (`refrozen`, `packed_ice`, `weak_brine` or `loose_snow`) on pavement that's less than 1 °C above the table's last row, or colder.
- With 250 g of loose snow and ridge together on a lane, advice to salt it always says to plow first.
- A warning's advice never names a surface other than its lane's own.
- The junctions that are listed as blocked are exactly those with at least 5 kg of ridge for each meter of width. Each is listed once, in order.

**The wait**
- A pass begins its lane's wait, or begins it again, just when at least 10 g for each square meter left the truck. The wait lasts 20 minutes, and nothing else ends or lengthens it.
- A wait hides the four reasons to salt, except on the lanes above that always have a warning. So a salted lane isn't sure to be off the list for all 20 minutes.
- A wait changes no other warning, so it never hides `ridge`, `deep_snow` or `too_cold`.

**Outlooks**
- An outlook comes true. A console that makes just the plan's calls at their minutes gets exactly its warnings and blocked junctions in each minute, its shortfalls in order, and its salt left.
- Each spell is a whole run of minutes within the span. They're listed by first minute, and then as warnings or blocked junctions are.
- An outlook is refused just when its span is bad, a step has a bad minute or kind, or that console would have a call refused. It gives the first of those, with the right step and problem. A kind of 0, which is one that's left out, is bad.
- Asking for one changes nothing, even if it's refused. The compiler only lets the call read the exercise.

out/plow.h lists two claims as "not proved": that the freezing table never changes, and that only `advance` changes glaze. The header is mistaken. Both are proved, as `stet prove --list-claims` shows.

## What's only tested
- How much melts, freezes, dissolves, drains, packs and scatters in a minute, and where on the road it ends up. That includes which lane the snow falls on, and what traffic drags out of a junction. src/road.tests compares random roads with a slow, plain reading of the rates in NOTES.md.
- That a wait changes no weight as time passes. Random orders are compared with a twin exercise, which gets the same salt in passes too light to begin one.
- That in steady weather from -2 to -13 °C, traffic doesn't bring a wet lane of 20 m² or more back onto the list in its wait.
- That drainage and traffic work at the same rates on a short bridge as on a long road, and that a map which is drawn the other way round gives the mirror image.
- Which `plow_Problem` a refused call gives, other than `outlook`, which is proved to pass on the same one. The limits that the problems' sentences give are checked, but the wording of only a few problems is.
- That `plow_Reason_describe` gives each reason's own advice, and that following it takes the reason away, unless that's `too_cold`.
- That each of the sample console's reports warns of just what its outlook gave, and calls no `too_cold` lane due a pass.
- The C interface, and that only its two `describe` calls can abort for a bad argument. test/hosts.sh checks that, and runs the programs in hosts/c. They include a whole county, the largest road for 366 days, and the longest outlook for each. A day's outlook for the county has to take two seconds at most.

## If your console is from an older version
Rebuild it against the new plow.h. In early versions, sides and the kinds of step had other codes. Their names are the same, but a console that wrote or saved them as numbers has to convert those.
