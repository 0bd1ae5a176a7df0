// Runs a whole county through a long storm, and the largest road through the longest one, and then
// looks ahead at both. It prints how long each took, and fails if the books don't balance or an
// outlook doesn't come true.
#include <time.h>

#include "expect.h"

static const plow_FreezingPoint rock_salt[] = {
    {.strength = 0, .temperature = 0},      {.strength = 50, .temperature = -30},
    {.strength = 100, .temperature = -66},  {.strength = 200, .temperature = -165},
    {.strength = 233, .temperature = -211},
};

typedef struct {
  const char *name;
  int64_t roads, lanes, length_m, width_cm, hours, snowfall, traffic, salt_rate;
} Exercise;

static const int64_t salt = 100000000000000000;

static int64_t pavement_at(int64_t hour) { return 20 - hour % 24 * 5; }

static double seconds_since(clock_t began) { return (double)(clock() - began) / CLOCKS_PER_SEC; }

// Sets a lane's weather for the hour. Every third hour, it also plows and salts the lane.
static void work_lane(plow_Storm *storm, const Exercise *exercise, plow_LaneId lane, int64_t hour) {
  DO(plow_Storm_set_weather(storm, &lane, exercise->snowfall, pavement_at(hour)));
  DO(plow_Storm_set_traffic(storm, &lane, exercise->traffic));
  if (hour % 3 != 0) return;

  plow_Pass pass = {.truck = 0, .lane = lane, .blade = plow_Blade_right, .salt_rate = exercise->salt_rate};
  EXPECT(OK(PassReport, plow_Storm_make_pass(storm, &pass)).salt_short == 0);
}

static plow_Storm lay_out(Exercise exercise) {
  plow_Storm storm = OK(Storm, plow_Storm_new((plow_FreezingPointSlice){rock_salt, 5}));
  DO(plow_Storm_load_salt(&storm, OK(Int, plow_Storm_add_truck(&storm, salt)), salt));

  int64_t widths[plow_max_lanes];
  for (int64_t lane = 0; lane < exercise.lanes; lane++) widths[lane] = exercise.width_cm;
  for (int64_t road = 0; road < exercise.roads; road++) {
    OK(Int, plow_Storm_add_road(&storm, exercise.length_m, (plow_IntSlice){widths, exercise.lanes}));
    plow_JunctionId street = OK(JunctionId, plow_Storm_add_junction(&storm, road, plow_Side_right, 10));
    DO(plow_Storm_set_junction_traffic(&storm, &street, 20));
  }

  return storm;
}

static void play(plow_Storm *storm, Exercise exercise) {
  for (int64_t hour = 0; hour < exercise.hours; hour++) {
    for (plow_LaneId lane = {0}; lane.road < exercise.roads; lane.road++) {
      for (lane.lane = 0; lane.lane < exercise.lanes; lane.lane++) work_lane(storm, &exercise, lane, hour);
    }

    DO(plow_Storm_advance(storm, 60));
    plow_WarningList warnings = plow_Storm_warnings(storm);
    plow_drop_WarningList(&warnings);
  }
}

static void run(Exercise exercise) {
  clock_t began = clock();
  plow_Storm storm = lay_out(exercise);
  play(&storm, exercise);

  int64_t area = exercise.lanes * exercise.length_m * exercise.width_cm / 100, spread = 0;
  for (int64_t id = 0; id < exercise.roads; id++) {
    plow_RoadReport road = OK(RoadReport, plow_Storm_road(&storm, id));
    int64_t found = road.on_lanes + road.across_junctions + road.left_bank + road.right_bank + road.runoff;
    EXPECT(found == area * exercise.snowfall * exercise.hours);
    spread += road.salt_spread;
  }

  EXPECT(OK(Truck, plow_Storm_truck(&storm, 0)).salt == salt - spread);
  plow_drop_Storm(&storm);
  printf("%s: %.1f s\n", exercise.name, seconds_since(began));
}

// Returns the steps that `play` carries out, listed a lane at a time and not by minute.
static plow_StepSlice plan_for(Exercise exercise) {
  plow_Step *steps = malloc(exercise.roads * exercise.lanes * (1 + 2 * exercise.hours) * sizeof *steps);
  EXPECT(steps != NULL);
  size_t size = 0;
  for (plow_LaneId lane = {0}; lane.road < exercise.roads; lane.road++) {
    for (lane.lane = 0; lane.lane < exercise.lanes; lane.lane++) {
      steps[size++] = (plow_Step){.kind = plow_StepKind_set_traffic, .lane = lane, .vehicles_per_hour = exercise.traffic};
      for (int64_t hour = 0; hour < exercise.hours; hour++) {
        steps[size++] = (plow_Step){.minute = 60 * hour, .kind = plow_StepKind_set_weather, .lane = lane,
                                    .snowfall = exercise.snowfall, .pavement = pavement_at(hour)};
        if (hour % 3 != 0) continue;
        steps[size++] = (plow_Step){.minute = 60 * hour, .kind = plow_StepKind_make_pass, .lane = lane,
                                    .blade = plow_Blade_right, .salt_rate = exercise.salt_rate};
      }
    }
  }

  return (plow_StepSlice){steps, size};
}

// Asks for an outlook on the exercise's first hours, and then plays them. Returns the seconds that
// the outlook took.
static double look_ahead(const char *name, Exercise exercise, int64_t hours) {
  exercise.hours = hours;
  plow_Storm storm = lay_out(exercise);
  plow_StepSlice plan = plan_for(exercise);
  clock_t began = clock();
  plow_OutlookOrRefusal answer = plow_Storm_outlook(&storm, 60 * hours, plan);
  double seconds = seconds_since(began);
  EXPECT(answer.kind == plow_OutlookOrRefusal_ok);
  plow_Outlook *outlook = &answer.ok;

  size_t still_warned = 0, still_blocked = 0;
  for (size_t i = 0; i < outlook->lane_spells.size; i++) still_warned += !outlook->lane_spells.data[i].over_at.is_some;
  for (size_t i = 0; i < outlook->junction_spells.size; i++) {
    still_blocked += !outlook->junction_spells.data[i].over_at.is_some;
  }

  play(&storm, exercise);
  plow_WarningList warnings = plow_Storm_warnings(&storm);
  plow_JunctionIdList blocked = plow_Storm_blocked_junctions(&storm);
  EXPECT(still_warned > 0 && still_warned == warnings.size && still_blocked == blocked.size);
  EXPECT(outlook->salt_left.data[0] == OK(Truck, plow_Storm_truck(&storm, 0)).salt);
  printf("%s: %.1f s, for %zu steps and %zu lane spells\n", name, seconds, plan.size, outlook->lane_spells.size);

  plow_drop_WarningList(&warnings);
  plow_drop_JunctionIdList(&blocked);
  plow_drop_Outlook(outlook);
  plow_drop_Storm(&storm);
  free((void *)plan.data);
  return seconds;
}

int main(void) {
  const Exercise county = {
      .name = "5,000 lanes for three days",
      .roads = 2500, .lanes = 2, .length_m = 1000, .width_cm = 350,
      .hours = 72, .snowfall = 800, .traffic = 200, .salt_rate = 30,
  };

  const Exercise largest = {
      .name = "One road with everything at its limit",
      .roads = 1, .lanes = plow_max_lanes, .length_m = plow_max_length_m, .width_cm = plow_max_width_cm,
      .hours = plow_max_minutes / 60, .snowfall = plow_max_snowfall, .traffic = plow_max_traffic,
      .salt_rate = plow_max_salt_rate,
  };

  run(county);
  run(largest);
  EXPECT(look_ahead("A day's outlook for 5,000 lanes", county, 24) <= 2.0);
  look_ahead("The longest outlook for 5,000 lanes", county, plow_max_span / 60);
  look_ahead("The longest outlook for the largest road", largest, plow_max_span / 60);
}
