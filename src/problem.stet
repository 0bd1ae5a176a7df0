// Why a call was refused. A call that's refused changes nothing.
pub table Problem    | message: Str {
  unknown_road       | "there's no such road"
  unknown_lane       | "the road has no such lane"
  unknown_junction   | "that side of the road has no such junction"
  unknown_truck      | "there's no such truck"
  bad_freezing_table | "the first row must be from -1.0 to +1.0 degrees Celsius, and strengths must rise from 0 to at most 1,000, and never freeze warmer"
  bad_length         | "a road must be 1 to 50,000 m long"
  bad_lane_count     | "a road must have 1 to 32 lanes"
  bad_width          | "a lane must be 100 to 2,000 cm wide"
  bad_junction       | "a junction must be at least 1 m wide, and fit beside the road's others"
  bad_snowfall       | "snowfall must be 0 to 60,000 g per square meter per hour"
  bad_temperature    | "a temperature must be -1,000 to 1,000 tenths of a degree Celsius"
  bad_traffic        | "traffic must be 0 to 6,000 vehicles per hour"
  bad_weight         | "a weight must be 0 to 10^17 g"
  bad_salt_rate      | "a salt rate must be 0 to 1,000 g per square meter"
  overloaded         | "the truck has no room for that much salt"
  too_much_salt      | "one exercise can't use more than 10^17 g of salt"
  bad_minutes        | "the clock can't go backward, or past 366 days"
  bad_blade          | "a blade must be raised, left or right"
  bad_side           | "a side must be left or right"
  bad_span           | "a span must be 0 to 4,320 minutes, and end within the exercise's 366 days"
  bad_step_minute    | "a step's minute must be from now to the end of the outlook's span"
  bad_step_kind      | "there's no such kind of step"
}

// Returns a sentence to show the dispatcher.
export fn Problem.describe(self) -> Str { @message }
