import ./brine { max_strength, max_water_offset }
import ./units

// Returns the limits that a call can break to be given this problem.
fn Problem.limits(self) -> List<Int> {
  match self {
    :bad_freezing_table => [max_strength]
    :bad_length => [units.max_length_m]
    :bad_lane_count => [units.max_lanes]
    :bad_width => [units.min_width_cm, units.max_width_cm]
    :bad_snowfall => [units.max_snowfall]
    :bad_temperature => [units.min_temperature, units.max_temperature]
    :bad_traffic => [units.max_traffic]
    :bad_salt_rate => [units.max_salt_rate]
    :bad_minutes => [units.max_minutes / (24 * 60)]
    :bad_span => [units.max_span, units.max_minutes / (24 * 60)]

    // Their limit is written as a power of ten.
    :bad_weight | :too_much_salt => [units.max_grams.with_commas().count("0")]
    :unknown_road | :unknown_lane | :unknown_junction | :unknown_truck => []
    :bad_junction | :overloaded | :bad_blade | :bad_side => []
    :bad_step_minute | :bad_step_kind => []
  }
}

test "each problem's sentence gives the limits that the code enforces" {
  problem = each(Problem.all)
  for limit in problem.limits() { expect problem.describe().contains(limit.with_commas()) }
}

test "a bad table's sentence gives the first row's limits, in degrees" {
  degrees = (F64(max_water_offset) / 10.0).to_fixed(1)
  expect Problem.bad_freezing_table.describe().contains("from -{degrees} to +{degrees} degrees")
}
