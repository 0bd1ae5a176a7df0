// A small dispatcher's console. It keeps a map, a forecast and a night's route orders, and writes
// the last two as one plan. It prints the outlook for that plan, and then carries out the same
// steps and prints the conditions every two hours.
#include <stdio.h>
#include <stdlib.h>

#include "plow.h"

#define COUNT(array) (sizeof(array) / sizeof *(array))

// Gives what a call returned, or ends the program with the reason that it was refused.
#define OK(type, call) \
  ({ \
    plow_##type##OrProblem answer = (call); \
    if (answer.kind == plow_##type##OrProblem_failed) refuse(answer.failed); \
    answer.ok; \
  })

enum { KG = 1000, HOUR = 60 };

// The library numbers roads and trucks in the order that they're added.
enum { HIGHWAY, FARM_ROAD };
enum { TRUCK };

static const struct {
  const char *name;
  int64_t length_m, width_cm, lanes, traffic;
  const char *side_street;
} roads[] = {
    [HIGHWAY] = {"Highway 9", 8000, 360, 2, 300, "Mill Street"},
    [FARM_ROAD] = {"Farm Road", 3000, 300, 1, 30, "Creek Lane"},
};

static const plow_FreezingPoint rock_salt[] = {
    {.strength = 0, .temperature = 0},      {.strength = 50, .temperature = -30},
    {.strength = 100, .temperature = -66},  {.strength = 150, .temperature = -109},
    {.strength = 200, .temperature = -165}, {.strength = 233, .temperature = -211},
};

// The weather for each hour.
static const struct {
  int64_t snowfall, pavement;
} forecast[] = {
    {200, -20}, {400, -30}, {1500, -40}, {2000, -40}, {1000, -40}, {300, -30},
    {0, -20},   {0, -10},   {0, -10},    {0, -30},    {0, -90},    {0, -140},
};

static const struct {
  int64_t minute, road, lane;
  plow_Blade blade;
  int64_t salt_rate;
} orders[] = {
    {0, HIGHWAY, 0, plow_Blade_raised, 20},    {15, HIGHWAY, 1, plow_Blade_raised, 20},
    {235, HIGHWAY, 0, plow_Blade_right, 30},   {250, HIGHWAY, 1, plow_Blade_right, 30},
    {370, HIGHWAY, 0, plow_Blade_right, 40},   {385, HIGHWAY, 1, plow_Blade_right, 40},
    {420, FARM_ROAD, 0, plow_Blade_right, 40},
};

enum {
  NIGHT = COUNT(forecast) * HOUR,
  MAX_STEPS = COUNT(orders) + COUNT(forecast) * COUNT(roads) * plow_max_lanes,
};

static void refuse(plow_Problem problem) {
  plow_Str why = plow_Problem_describe(problem);
  fprintf(stderr, "Refused: %.*s\n", (int)why.size, why.data);
  exit(1);
}

static void check(plow_NothingOrProblem answer) {
  if (answer.kind == plow_NothingOrProblem_failed) refuse(answer.failed);
}

static void print_time(int64_t minute) { printf("%02d:%02d", (int)(minute / HOUR), (int)(minute % HOUR)); }

static void lay_out_county(plow_Storm *storm) {
  for (size_t road = 0; road < COUNT(roads); road++) {
    int64_t widths[plow_max_lanes];
    for (int64_t lane = 0; lane < roads[road].lanes; lane++) widths[lane] = roads[road].width_cm;
    OK(Int, plow_Storm_add_road(storm, roads[road].length_m, (plow_IntSlice){widths, roads[road].lanes}));

    for (plow_LaneId id = {.road = road}; id.lane < roads[road].lanes; id.lane++) {
      check(plow_Storm_set_traffic(storm, &id, roads[road].traffic));
    }

    plow_JunctionId street = OK(JunctionId, plow_Storm_add_junction(storm, road, plow_Side_right, 10));
    check(plow_Storm_set_junction_traffic(storm, &street, 20));
  }

  OK(Int, plow_Storm_add_truck(storm, 8000 * KG));
  check(plow_Storm_load_salt(storm, TRUCK, 5300 * KG));
}

// Writes the orders and the forecast as a plan, in room for MAX_STEPS steps.
static plow_StepSlice write_plan(plow_Step *steps) {
  size_t size = 0;
  for (size_t i = 0; i < COUNT(orders); i++) {
    steps[size++] = (plow_Step){
        .minute = orders[i].minute,
        .kind = plow_StepKind_make_pass,
        .truck = TRUCK,
        .lane = {.road = orders[i].road, .lane = orders[i].lane},
        .blade = orders[i].blade,
        .salt_rate = orders[i].salt_rate,
    };
  }

  for (size_t hour = 0; hour < COUNT(forecast); hour++) {
    for (size_t road = 0; road < COUNT(roads); road++) {
      for (plow_LaneId id = {.road = road}; id.lane < roads[road].lanes; id.lane++) {
        steps[size++] = (plow_Step){
            .minute = hour * HOUR,
            .kind = plow_StepKind_set_weather,
            .lane = id,
            .snowfall = forecast[hour].snowfall,
            .pavement = forecast[hour].pavement,
        };
      }
    }
  }

  return (plow_StepSlice){steps, size};
}

static void make_pass(plow_Storm *storm, const plow_Step *step) {
  plow_Pass pass = {.truck = step->truck, .lane = step->lane, .blade = step->blade, .salt_rate = step->salt_rate};
  plow_PassReport done = OK(PassReport, plow_Storm_make_pass(storm, &pass));
  print_time(step->minute);
  printf(" Pass on %s lane %d: %.1f t of snow moved, %.0f kg of salt spread", roads[pass.lane.road].name,
         (int)pass.lane.lane, done.snow_moved / 1e6, done.salt_spread / 1e3);
  if (done.salt_short > 0) printf(", %.0f kg SHORT", done.salt_short / 1e3);
  printf("\n");
}

// Makes the call that a step stands for.
static void carry_out(plow_Storm *storm, const plow_Step *step) {
  switch (step->kind) {
    case plow_StepKind_set_weather:
      check(plow_Storm_set_weather(storm, &step->lane, step->snowfall, step->pavement));
      break;
    case plow_StepKind_set_traffic:
      check(plow_Storm_set_traffic(storm, &step->lane, step->vehicles_per_hour));
      break;
    case plow_StepKind_set_junction_traffic:
      check(plow_Storm_set_junction_traffic(storm, &step->junction, step->vehicles_per_hour));
      break;
    case plow_StepKind_load_salt:
      check(plow_Storm_load_salt(storm, step->truck, step->grams));
      break;
    case plow_StepKind_make_pass:
      make_pass(storm, step);
      break;
    case plow_StepKind_clear_junction:
      OK(Int, plow_Storm_clear_junction(storm, &step->junction));
      break;
    default:
      refuse(plow_Problem_bad_step_kind);
  }
}

static void print_lanes(const plow_Storm *storm) {
  static const char *const surfaces[] = {
      [plow_Surface_glazed] = "glazed", [plow_Surface_packed] = "packed", [plow_Surface_snowy] = "snowy",
      [plow_Surface_wet] = "wet",       [plow_Surface_dry] = "dry",
  };

  print_time(plow_Storm_clock(storm));
  printf(" Grams per square meter    snow  ridge packed  glaze  water   salt  pavement  freezes\n");
  for (size_t road = 0; road < COUNT(roads); road++) {
    for (plow_LaneId id = {.road = road}; id.lane < roads[road].lanes; id.lane++) {
      plow_LaneReport lane = OK(LaneReport, plow_Storm_lane(storm, &id));
      const int64_t weights[] = {lane.snow, lane.ridge, lane.packed, lane.glaze, lane.water, lane.salt};
      printf("      %s lane %d %-6s", roads[road].name, (int)id.lane, surfaces[lane.surface]);
      for (size_t i = 0; i < COUNT(weights); i++) printf("%7.0f", (double)weights[i] / lane.area_m2);
      printf("%8.1f C%7.1f C\n", lane.pavement / 10.0, lane.freezing_point / 10.0);
    }
  }
}

static void print_warnings(const plow_Storm *storm) {
  plow_WarningList warnings = plow_Storm_warnings(storm);
  for (size_t i = 0; i < warnings.size; i++) {
    plow_Warning warning = warnings.data[i];
    plow_Str advice = plow_Reason_describe(warning.reason);
    printf("    ! %s lane %d", roads[warning.lane.road].name, (int)warning.lane.lane);

    // No pass would help a lane that's too cold for salt.
    if (warning.reason != plow_Reason_too_cold) {
      printf(" is due %s pass", warning.last_pass.is_some ? "another" : "its first");
    }

    printf(": %.*s\n", (int)advice.size, advice.data);
  }

  plow_drop_WarningList(&warnings);

  plow_JunctionIdList blocked = plow_Storm_blocked_junctions(storm);
  for (size_t i = 0; i < blocked.size; i++) {
    plow_JunctionReport junction = OK(JunctionReport, plow_Storm_junction(storm, &blocked.data[i]));
    printf("    ! %s is blocked by a ridge of %.0f kg\n", roads[blocked.data[i].road].side_street, junction.ridge / 1e3);
  }

  plow_drop_JunctionIdList(&blocked);
}

static void print_spell_times(int64_t first_minute, plow_IntOrNone over_at) {
  print_time(first_minute);
  printf(over_at.is_some ? " to " : " on      ");
  if (over_at.is_some) print_time(over_at.value);
}

static void print_outlook(const plow_Storm *storm, plow_StepSlice plan) {
  plow_OutlookOrRefusal answer = plow_Storm_outlook(storm, NIGHT, plan);
  if (answer.kind == plow_OutlookOrRefusal_failed) {
    if (answer.failed.step.is_some) fprintf(stderr, "Step %d: ", (int)answer.failed.step.value);
    refuse(answer.failed.problem);
  }

  plow_Outlook *outlook = &answer.ok;
  printf("The outlook for tonight's plan:\n");
  for (size_t i = 0; i < outlook->lane_spells.size; i++) {
    plow_LaneSpell spell = outlook->lane_spells.data[i];
    plow_Str advice = plow_Reason_describe(spell.reason);
    print_spell_times(spell.first_minute, spell.over_at);
    printf(" %s lane %d: %.*s\n", roads[spell.lane.road].name, (int)spell.lane.lane, (int)advice.size, advice.data);
  }

  for (size_t i = 0; i < outlook->junction_spells.size; i++) {
    plow_JunctionSpell spell = outlook->junction_spells.data[i];
    print_spell_times(spell.first_minute, spell.over_at);
    printf(" %s would be blocked\n", roads[spell.junction.road].side_street);
  }

  for (size_t i = 0; i < outlook->shortfalls.size; i++) {
    plow_Shortfall shortfall = outlook->shortfalls.data[i];
    const plow_Step *step = &plan.data[shortfall.step];
    print_time(step->minute);
    printf(" The pass on %s lane %d would be %.0f kg short\n", roads[step->lane.road].name, (int)step->lane.lane,
           shortfall.grams / 1e3);
  }

  printf("The truck would have %.0f kg of salt left.\n\n", outlook->salt_left.data[TRUCK] / 1e3);
  plow_drop_Outlook(outlook);
}

// Plays the night as an outlook does. A minute's steps are carried out in the order listed, and its
// report comes after them.
static void play(plow_Storm *storm, plow_StepSlice plan) {
  for (int64_t minute = 0; minute <= NIGHT; minute++) {
    if (minute > 0) check(plow_Storm_advance(storm, 1));
    for (size_t i = 0; i < plan.size; i++) {
      if (plan.data[i].minute == minute) carry_out(storm, &plan.data[i]);
    }

    if (minute > 0 && minute % (2 * HOUR) == 0) {
      print_lanes(storm);
      print_warnings(storm);
      printf("      The truck has %.0f kg of salt.\n\n", OK(Truck, plow_Storm_truck(storm, TRUCK)).salt / 1e3);
    }
  }
}

int main(void) {
  plow_Storm storm = OK(Storm, plow_Storm_new((plow_FreezingPointSlice){rock_salt, COUNT(rock_salt)}));
  lay_out_county(&storm);

  plow_Step steps[MAX_STEPS];
  plow_StepSlice plan = write_plan(steps);
  print_outlook(&storm, plan);
  play(&storm, plan);
  plow_drop_Storm(&storm);
}
