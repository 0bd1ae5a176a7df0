// test/hosts.sh pastes these into a copy of the console's write_plan. Each changes some report.
plow_JunctionId mill_street = {.road = HIGHWAY, .side = plow_Side_right};
plow_JunctionId creek_lane = {.road = FARM_ROAD, .side = plow_Side_right};
steps[size++] = (plow_Step){.minute = 0, .kind = plow_StepKind_set_traffic, .lane = {.road = FARM_ROAD},
                            .vehicles_per_hour = 600};
steps[size++] = (plow_Step){.minute = 300, .kind = plow_StepKind_clear_junction, .junction = mill_street};
steps[size++] = (plow_Step){.minute = 400, .kind = plow_StepKind_load_salt, .truck = TRUCK, .grams = 500 * KG};
steps[size++] = (plow_Step){.minute = 430, .kind = plow_StepKind_set_junction_traffic, .junction = creek_lane,
                            .vehicles_per_hour = 600};
