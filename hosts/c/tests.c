// Calls the library as a console would, to check what crosses between C and Stet.
#include <stdbool.h>
#include <string.h>

#include "expect.h"

static const plow_LaneId left_lane = {.road = 0, .lane = 0};
static const plow_LaneId right_lane = {.road = 0, .lane = 1};

static bool says(plow_Str text, const char *expected) {
  return text.size == strlen(expected) && memcmp(text.data, expected, text.size) == 0;
}

// Starts a storm with one road of one or two lanes, of 1,000 square meters each.
static void start(plow_Storm *storm, size_t lanes) {
  const int64_t widths[] = {400, 400};
  const plow_FreezingPoint table[] = {
      {.strength = 0, .temperature = 0},
      {.strength = 50, .temperature = -30},
      {.strength = 100, .temperature = -66},
      {.strength = 200, .temperature = -165},
      {.strength = 233, .temperature = -211},
  };

  *storm = OK(Storm, plow_Storm_new((plow_FreezingPointSlice){table, 5}));
  EXPECT(OK(Int, plow_Storm_add_road(storm, 250, (plow_IntSlice){widths, lanes})) == 0);
}

// Lets 1,500 kg of snow fall on the left lane in 90 minutes, and leaves it falling.
static void let_snow_fall(plow_Storm *storm) {
  DO(plow_Storm_set_weather(storm, &left_lane, 1000, -50));
  DO(plow_Storm_advance(storm, 90));
}

// Expects that snow, and no sign that anything else has happened to the clock or the lanes.
static void expect_only_that_snow(const plow_Storm *storm) {
  EXPECT(plow_Storm_clock(storm) == 90);
  EXPECT(OK(LaneReport, plow_Storm_lane(storm, &left_lane)).snow == 1500000);
  EXPECT(OK(LaneReport, plow_Storm_lane(storm, &right_lane)).snow == 0);
}

static void snow_piles_up(plow_Storm *storm) {
  let_snow_fall(storm);
  expect_only_that_snow(storm);
}

static void a_pass_leaves_a_ridge_and_empties_the_truck(plow_Storm *storm) {
  plow_JunctionId street = OK(JunctionId, plow_Storm_add_junction(storm, 0, plow_Side_left, 10));
  int64_t truck = OK(Int, plow_Storm_add_truck(storm, 100000));
  DO(plow_Storm_load_salt(storm, truck, 25000));
  let_snow_fall(storm);

  plow_Pass pass = {.truck = truck, .lane = left_lane, .blade = plow_Blade_left, .salt_rate = 30};
  plow_PassReport done = OK(PassReport, plow_Storm_make_pass(storm, &pass));
  EXPECT(done.snow_moved == 1500000 && done.salt_spread == 25000 && done.salt_short == 5000);
  EXPECT(OK(JunctionReport, plow_Storm_junction(storm, &street)).ridge == 60000);
  EXPECT(OK(RoadReport, plow_Storm_road(storm, 0)).left_bank == 1440000);
  EXPECT(OK(Truck, plow_Storm_truck(storm, truck)).salt == 0);
  EXPECT(OK(PassReport, plow_Storm_make_pass(storm, &pass)).salt_spread == 0);
}

static void warnings_come_back_as_lists(plow_Storm *storm) {
  plow_JunctionId street = OK(JunctionId, plow_Storm_add_junction(storm, 0, plow_Side_left, 10));
  plow_Pass pass = {.truck = OK(Int, plow_Storm_add_truck(storm, 0)), .lane = left_lane, .blade = plow_Blade_left};
  let_snow_fall(storm);
  OK(PassReport, plow_Storm_make_pass(storm, &pass));
  DO(plow_Storm_advance(storm, 150));

  plow_WarningList warnings = plow_Storm_warnings(storm);
  EXPECT(warnings.size == 1 && warnings.data[0].lane.lane == 0);
  EXPECT(warnings.data[0].reason == plow_Reason_deep_snow);
  EXPECT(says(plow_Reason_describe(warnings.data[0].reason), "the snow is deep, so plow it"));
  EXPECT(warnings.data[0].last_pass.is_some && warnings.data[0].last_pass.value == 90);
  plow_drop_WarningList(&warnings);

  plow_JunctionIdList blocked = plow_Storm_blocked_junctions(storm);
  EXPECT(blocked.size == 1 && blocked.data[0].side == street.side && blocked.data[0].junction == street.junction);
  plow_drop_JunctionIdList(&blocked);
}

static void clearing_a_junction_returns_a_plain_number(plow_Storm *storm) {
  plow_JunctionId street = OK(JunctionId, plow_Storm_add_junction(storm, 0, plow_Side_left, 10));
  plow_Pass pass = {.truck = OK(Int, plow_Storm_add_truck(storm, 0)), .lane = left_lane, .blade = plow_Blade_left};
  let_snow_fall(storm);
  OK(PassReport, plow_Storm_make_pass(storm, &pass));

  EXPECT(OK(Int, plow_Storm_clear_junction(storm, &street)) == 60000);
  EXPECT(OK(Int, plow_Storm_clear_junction(storm, &street)) == 0);
}

static void the_reasons_keep_their_codes(plow_Storm *storm) {
  EXPECT(plow_Reason_ridge == 0 && plow_Reason_deep_snow == 1 && plow_Reason_refrozen == 2);
  EXPECT(plow_Reason_packed_ice == 3 && plow_Reason_weak_brine == 4 && plow_Reason_too_cold == 5);
  EXPECT(plow_Reason_loose_snow == 6);

  DO(plow_Storm_set_weather(storm, &left_lane, 1000, -230));
  DO(plow_Storm_set_traffic(storm, &left_lane, 300));
  DO(plow_Storm_advance(storm, 60));

  plow_WarningList warnings = plow_Storm_warnings(storm);
  EXPECT(warnings.size == 1 && warnings.data[0].reason == plow_Reason_too_cold);
  EXPECT(says(plow_Reason_describe(warnings.data[0].reason), "it's too cold for salt, so warn drivers of ice"));
  plow_drop_WarningList(&warnings);
}

static size_t count_warnings(const plow_Storm *storm) {
  plow_WarningList warnings = plow_Storm_warnings(storm);
  size_t count = warnings.size;
  plow_drop_WarningList(&warnings);
  return count;
}

static void a_salted_lane_waits(plow_Storm *storm) {
  EXPECT(plow_wait_from == 10 && plow_wait_minutes == 20 && plow_wait_margin == 2);
  int64_t truck = OK(Int, plow_Storm_add_truck(storm, 10000));
  DO(plow_Storm_load_salt(storm, truck, 10000));
  DO(plow_Storm_set_weather(storm, &left_lane, 400, 20));
  DO(plow_Storm_advance(storm, 60));
  DO(plow_Storm_set_weather(storm, &left_lane, 0, 20));
  DO(plow_Storm_advance(storm, 30));
  DO(plow_Storm_set_weather(storm, &left_lane, 0, -20));
  DO(plow_Storm_advance(storm, 20));
  EXPECT(count_warnings(storm) == 1);

  plow_Pass pass = {.truck = truck, .lane = left_lane, .blade = plow_Blade_raised, .salt_rate = 10};
  OK(PassReport, plow_Storm_make_pass(storm, &pass));
  EXPECT(count_warnings(storm) == 0);
  DO(plow_Storm_advance(storm, 19));
  EXPECT(count_warnings(storm) == 0);
  DO(plow_Storm_advance(storm, 1));
  EXPECT(count_warnings(storm) == 1);
}

// A new problem goes at the end, since consoles rely on the codes.
static void the_problems_keep_their_codes(void) {
  const plow_Problem in_order[] = {
      plow_Problem_unknown_road,    plow_Problem_unknown_lane,       plow_Problem_unknown_junction,
      plow_Problem_unknown_truck,   plow_Problem_bad_freezing_table, plow_Problem_bad_length,
      plow_Problem_bad_lane_count,  plow_Problem_bad_width,          plow_Problem_bad_junction,
      plow_Problem_bad_snowfall,    plow_Problem_bad_temperature,    plow_Problem_bad_traffic,
      plow_Problem_bad_weight,      plow_Problem_bad_salt_rate,      plow_Problem_overloaded,
      plow_Problem_too_much_salt,   plow_Problem_bad_minutes,        plow_Problem_bad_blade,
      plow_Problem_bad_side,        plow_Problem_bad_span,           plow_Problem_bad_step_minute,
      plow_Problem_bad_step_kind,
  };

  EXPECT(sizeof in_order / sizeof *in_order == 22);
  for (size_t code = 0; code < 22; code++) EXPECT(in_order[code] == code);
}

static void mistakes_are_refused_and_the_exercise_goes_on(plow_Storm *storm) {
  REFUSED(Storm, plow_Storm_new((plow_FreezingPointSlice){NULL, 0}), bad_freezing_table);
  REFUSED(Int, plow_Storm_add_road(storm, 100, (plow_IntSlice){NULL, 0}), bad_lane_count);
  REFUSED(Nothing, plow_Storm_set_weather(storm, &left_lane, INT64_MAX, 0), bad_snowfall);
  REFUSED(Nothing, plow_Storm_advance(storm, INT64_MIN), bad_minutes);
  REFUSED(RoadReport, plow_Storm_road(storm, -1), unknown_road);

  EXPECT(says(plow_Problem_describe(plow_Problem_unknown_road), "there's no such road"));
  EXPECT(says(plow_Problem_describe(plow_Problem_overloaded), "the truck has no room for that much salt"));

  let_snow_fall(storm);
  expect_only_that_snow(storm);
}

static void a_mistyped_blade_or_side_is_refused(plow_Storm *storm) {
  int64_t truck = OK(Int, plow_Storm_add_truck(storm, 0));
  OK(JunctionId, plow_Storm_add_junction(storm, 0, plow_Side_left, 10));
  OK(JunctionId, plow_Storm_add_junction(storm, 0, plow_Side_right, 10));
  let_snow_fall(storm);

  // The last two would pass for good codes if they were cut down to a byte.
  const int64_t codes[] = {3, -1, 'L', 256, 257};
  for (size_t i = 0; i < sizeof codes / sizeof *codes; i++) {
    plow_Pass pass = {.truck = truck, .lane = left_lane, .blade = codes[i]};
    REFUSED(PassReport, plow_Storm_make_pass(storm, &pass), bad_blade);

    plow_JunctionId street = {.road = 0, .side = codes[i], .junction = 0};
    REFUSED(JunctionId, plow_Storm_add_junction(storm, 0, codes[i], 10), bad_side);
    REFUSED(Nothing, plow_Storm_set_junction_traffic(storm, &street, 20), bad_side);
    REFUSED(JunctionReport, plow_Storm_junction(storm, &street), bad_side);
    REFUSED(Int, plow_Storm_clear_junction(storm, &street), bad_side);
  }

  expect_only_that_snow(storm);
}

static void sides_and_blades_agree_on_left_and_right(plow_Storm *storm) {
  EXPECT((int)plow_Side_left == (int)plow_Blade_left && (int)plow_Side_right == (int)plow_Blade_right);
  EXPECT(plow_Side_from_code(plow_Side_right).value == plow_Side_right && !plow_Side_from_code(0).is_some);
  EXPECT(OK(JunctionId, plow_Storm_add_junction(storm, 0, plow_Blade_left, 10)).side == plow_Side_left);
  EXPECT(OK(JunctionId, plow_Storm_add_junction(storm, 0, plow_Blade_right, 10)).side == plow_Side_right);
  let_snow_fall(storm);

  plow_Pass pass = {.truck = OK(Int, plow_Storm_add_truck(storm, 0)), .lane = left_lane};
  EXPECT(OK(PassReport, plow_Storm_make_pass(storm, &pass)).snow_moved == 0);
  pass.blade = plow_Side_right;
  OK(PassReport, plow_Storm_make_pass(storm, &pass));
  EXPECT(OK(LaneReport, plow_Storm_lane(storm, &right_lane)).ridge == 1500000);

  plow_JunctionId no_side = {.road = 0, .junction = 0};
  REFUSED(JunctionId, plow_Storm_add_junction(storm, 0, plow_Blade_raised, 10), bad_side);
  REFUSED(Nothing, plow_Storm_set_junction_traffic(storm, &no_side, 20), bad_side);
  REFUSED(JunctionReport, plow_Storm_junction(storm, &no_side), bad_side);
  REFUSED(Int, plow_Storm_clear_junction(storm, &no_side), bad_side);
}

static void an_outlook_comes_back_as_lists(plow_Storm *storm) {
  plow_JunctionId street = OK(JunctionId, plow_Storm_add_junction(storm, 0, plow_Side_right, 10));
  OK(Int, plow_Storm_add_truck(storm, 0));
  int64_t truck = OK(Int, plow_Storm_add_truck(storm, 50000));
  const plow_Step plan[] = {
      {.minute = 0, .kind = plow_StepKind_set_weather, .lane = right_lane, .snowfall = 1000, .pavement = -50},
      {.minute = 0, .kind = plow_StepKind_set_traffic, .lane = left_lane, .vehicles_per_hour = 100},
      {.minute = 0, .kind = plow_StepKind_set_junction_traffic, .junction = street, .vehicles_per_hour = 5},
      {.minute = 180, .kind = plow_StepKind_make_pass, .truck = truck, .lane = right_lane, .blade = plow_Blade_right,
       .salt_rate = 3},
      {.minute = 200, .kind = plow_StepKind_load_salt, .truck = truck, .grams = 7000},
      {.minute = 230, .kind = plow_StepKind_clear_junction, .junction = street},
  };

  plow_OutlookOrRefusal answer = plow_Storm_outlook(storm, 360, (plow_StepSlice){plan, 6});
  EXPECT(answer.kind == plow_OutlookOrRefusal_ok);
  plow_Outlook *outlook = &answer.ok;

  const plow_LaneSpell *deep = outlook->lane_spells.data;
  EXPECT(outlook->lane_spells.size == 2 && deep[0].lane.lane == 1 && deep[0].reason == plow_Reason_deep_snow);
  EXPECT(deep[0].first_minute == 150 && deep[0].over_at.is_some && deep[0].over_at.value == 180);
  EXPECT(deep[1].first_minute == 330 && !deep[1].over_at.is_some);

  const plow_JunctionSpell *blocked = outlook->junction_spells.data;
  EXPECT(outlook->junction_spells.size == 1 && blocked->junction.side == plow_Side_right);
  EXPECT(blocked->first_minute == 180 && blocked->over_at.is_some && blocked->over_at.value == 230);

  const plow_Shortfall *shortfall = outlook->shortfalls.data;
  EXPECT(outlook->shortfalls.size == 1 && shortfall->step == 3 && shortfall->grams == 3000);
  EXPECT(outlook->salt_left.size == 2 && outlook->salt_left.data[truck] == 7000);
  plow_drop_Outlook(outlook);

  EXPECT(plow_Storm_clock(storm) == 0 && OK(Truck, plow_Storm_truck(storm, truck)).salt == 0);
  let_snow_fall(storm);
  expect_only_that_snow(storm);
}

static void a_refused_outlook_names_the_step_at_fault(plow_Storm *storm) {
  plow_OutlookOrRefusal answer = plow_Storm_outlook(storm, plow_max_span + 1, (plow_StepSlice){NULL, 0});
  EXPECT(answer.kind == plow_OutlookOrRefusal_failed);
  EXPECT(answer.failed.problem == plow_Problem_bad_span && !answer.failed.step.is_some);

  const struct {
    plow_Step step;
    plow_Problem problem;
  } mistakes[] = {
      {{.minute = INT64_MIN}, plow_Problem_bad_step_minute},
      {{.lane = right_lane, .blade = plow_Blade_right}, plow_Problem_bad_step_kind},
      {{.kind = 256}, plow_Problem_bad_step_kind},
      {{.minute = 30, .kind = plow_StepKind_clear_junction, .junction = {.side = 257}}, plow_Problem_bad_side},
  };

  for (size_t i = 0; i < sizeof mistakes / sizeof *mistakes; i++) {
    const plow_Step plan[] = {
        {.kind = plow_StepKind_set_weather, .lane = right_lane, .snowfall = 1000, .pavement = -50},
        mistakes[i].step,
    };

    answer = plow_Storm_outlook(storm, 60, (plow_StepSlice){plan, 2});
    EXPECT(answer.kind == plow_OutlookOrRefusal_failed && answer.failed.problem == mistakes[i].problem);
    EXPECT(answer.failed.step.is_some && answer.failed.step.value == 1);
  }

  let_snow_fall(storm);
  expect_only_that_snow(storm);
}

static void an_outlook_outlives_its_storm(void) {
  plow_Storm storm;
  start(&storm, 1);
  DO(plow_Storm_load_salt(&storm, OK(Int, plow_Storm_add_truck(&storm, 1000000)), 1000000));
  DO(plow_Storm_set_weather(&storm, &left_lane, 1000, -50));
  plow_OutlookOrRefusal answer = plow_Storm_outlook(&storm, 180, (plow_StepSlice){NULL, 0});
  plow_drop_Storm(&storm);

  EXPECT(answer.kind == plow_OutlookOrRefusal_ok);
  plow_Outlook *outlook = &answer.ok;
  const plow_LaneSpell *deep = outlook->lane_spells.data;
  EXPECT(outlook->lane_spells.size == 1 && deep->reason == plow_Reason_deep_snow);
  EXPECT(deep->first_minute == 150 && !deep->over_at.is_some);
  EXPECT(outlook->junction_spells.size == 0 && outlook->shortfalls.size == 0);
  EXPECT(outlook->salt_left.size == 1 && outlook->salt_left.data[0] == 1000000);
  plow_drop_Outlook(outlook);
}

int main(void) {
  the_problems_keep_their_codes();
  an_outlook_outlives_its_storm();

  // Each of these gets a new storm with two lanes.
  void (*const tests[])(plow_Storm *) = {
      snow_piles_up,
      a_pass_leaves_a_ridge_and_empties_the_truck,
      warnings_come_back_as_lists,
      clearing_a_junction_returns_a_plain_number,
      the_reasons_keep_their_codes,
      a_salted_lane_waits,
      mistakes_are_refused_and_the_exercise_goes_on,
      a_mistyped_blade_or_side_is_refused,
      sides_and_blades_agree_on_left_and_right,
      an_outlook_comes_back_as_lists,
      a_refused_outlook_names_the_step_at_fault,
  };

  for (size_t i = 0; i < sizeof tests / sizeof *tests; i++) {
    plow_Storm storm;
    start(&storm, 2);
    tests[i](&storm);
    plow_drop_Storm(&storm);
  }
}
