// Runs a whole county through a long storm, and the largest road through the longest one. It prints
// how long each took, and fails if the books don't balance.
#include <time.h>

#include "expect.h"

static const plow_FreezingPoint rock_salt[] = {
    {.strength = 0, .temperature = 0},      {.strength = 50, .temperature = -30},
    {.strength = 100, .temperature = -66},  {.strength = 200, .temperature = -165},
    {.strength = 233, .temperature = -211},
};

typedef struct {
  const char *name;
  int64_t roads, lanes, length_m, width_cm, hours, snowfall, traffic, salt_rate;
} Exercise;

// Sets a lane's weather for the hour. Every third hour, it also plows and salts the lane.
static void work_lane(plow_Storm *storm, const Exercise *exercise, plow_LaneId lane, int64_t hour) {
  DO(plow_Storm_set_weather(storm, &lane, exercise->snowfall, 20 - hour % 24 * 5));
  DO(plow_Storm_set_traffic(storm, &lane, exercise->traffic));
  if (hour % 3 != 0) return;

  plow_Pass pass = {.truck = 0, .lane = lane, .blade = plow_Blade_right, .salt_rate = exercise->salt_rate};
  EXPECT(OK(PassReport, plow_Storm_make_pass(storm, &pass)).salt_short == 0);
}

static void run(Exercise exercise) {
  clock_t began = clock();
  plow_Storm storm = OK(Storm, plow_Storm_new((plow_FreezingPointSlice){rock_salt, 5}));
  const int64_t salt = 100000000000000000;
  DO(plow_Storm_load_salt(&storm, OK(Int, plow_Storm_add_truck(&storm, salt)), salt));

  int64_t widths[plow_max_lanes];
  for (int64_t lane = 0; lane < exercise.lanes; lane++) widths[lane] = exercise.width_cm;
  for (int64_t road = 0; road < exercise.roads; road++) {
    OK(Int, plow_Storm_add_road(&storm, exercise.length_m, (plow_IntSlice){widths, exercise.lanes}));
    plow_JunctionId street = OK(JunctionId, plow_Storm_add_junction(&storm, road, plow_Side_right, 10));
    DO(plow_Storm_set_junction_traffic(&storm, &street, 20));
  }

  for (int64_t hour = 0; hour < exercise.hours; hour++) {
    for (plow_LaneId lane = {0}; lane.road < exercise.roads; lane.road++) {
      for (lane.lane = 0; lane.lane < exercise.lanes; lane.lane++) work_lane(&storm, &exercise, lane, hour);
    }

    DO(plow_Storm_advance(&storm, 60));
    plow_WarningList warnings = plow_Storm_warnings(&storm);
    plow_drop_WarningList(&warnings);
  }

  int64_t area = exercise.lanes * exercise.length_m * exercise.width_cm / 100, spread = 0;
  for (int64_t id = 0; id < exercise.roads; id++) {
    plow_RoadReport road = OK(RoadReport, plow_Storm_road(&storm, id));
    int64_t found = road.on_lanes + road.across_junctions + road.left_bank + road.right_bank + road.runoff;
    EXPECT(found == area * exercise.snowfall * exercise.hours);
    spread += road.salt_spread;
  }

  EXPECT(OK(Truck, plow_Storm_truck(&storm, 0)).salt == salt - spread);
  plow_drop_Storm(&storm);
  printf("%s: %.1f s\n", exercise.name, (double)(clock() - began) / CLOCKS_PER_SEC);
}

int main(void) {
  run((Exercise){
      .name = "5,000 lanes for three days",
      .roads = 2500, .lanes = 2, .length_m = 1000, .width_cm = 350,
      .hours = 72, .snowfall = 800, .traffic = 200, .salt_rate = 30,
  });

  run((Exercise){
      .name = "One road with everything at its limit",
      .roads = 1, .lanes = plow_max_lanes, .length_m = plow_max_length_m, .width_cm = plow_max_width_cm,
      .hours = plow_max_minutes / 60, .snowfall = plow_max_snowfall, .traffic = plow_max_traffic,
      .salt_rate = plow_max_salt_rate,
  });
}
