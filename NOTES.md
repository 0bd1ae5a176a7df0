# Notes

Weights here are per square meter of lane unless they say otherwise. "Ice" is packed ice and glaze together.

## What must always hold
1. **No snow is lost.** Every gram that fell on a road is on a lane, on a shoulder, across a junction or counted as runoff.
2. **A blade moves snow next door, on the side that was ordered.** What it takes off a lane lands on the neighboring lane or shoulder, and nowhere else. No order mistakes left for right, whether they're written as sides or as blades.
3. **An empty truck spreads no salt.** No truck spreads more than it carries, and all the salt on the roads came out of a truck.
4. **A wet lane refreezes only when it's colder than the supplied freezing point for its brine.**
5. **A slippery lane is never called dry.** That's one with 50 g of water and ice together, or 250 g of snow, ridge and ice together.
6. **No place that needs another pass goes without a warning,** and no clear place gets one. However much or little snow lies on them, these lanes always have a warning:
   - One with 50 g of ice and less than 50 g of water.
   - One with 50 g of water and glaze together that's colder than its brine's freezing point. In a wait, that takes pavement at least 0.2 °C below the freezing point in its report.
7. **Salt is only advised where it can work.** No warning advises it on pavement that's less than 1 °C above the freezing table's last row, or colder, though such cold neither adds a warning nor takes one away. With 250 g of loose snow and ridge together, advice to salt always says to plow first.
8. **A wait only hides advice to salt, on its own lane and while it lasts.** It changes no weight, no surface and no other warning.
9. **A mistyped order doesn't spoil the exercise.** It's refused with a reason, and changes nothing.
10. **An outlook comes true, and asking for one changes nothing,** even if it's refused. If the console carries out just the plan's steps at their minutes, the warnings, blocked junctions, shortfalls and salt left are exactly as the outlook said.

## Other rules
**Roads and trucks**
- A lane's area is rounded down to whole square meters.
- A road or a junction that's added in mid-storm starts bare. A new road is at 0 °C, with no snowfall or traffic.
- A truck that's short of salt still plows, and spreads what it has over the whole lane. A load that doesn't fit is refused whole.
- A pass with several mistakes is refused for the first of its lane, truck, salt rate and blade. For a new junction, that's the first of its road, side and width.

**Blades**
- A blade takes all the loose snow and any ridge. It takes half the packed ice if the lane has 50 g of water, and otherwise none. It leaves glaze and water.
- A junction gets the share of a shoulder's snow that its width is of the road's length. Clearing it moves its ridge to that shoulder's bank.
- Banks and junction ridges get no snowfall.

**Salt and water**
- The freezing table must start at plain water, from -1.0 to +1.0 °C inclusive, and never turn warmer. Brine that's stronger than its last row, and dry salt, freeze as that row does.
- Each minute, a lane melts or freezes, then catches snow, then drains, and then carries traffic. Snow that traffic throws lands once every lane has had its turn, so neither side is favored.
- 3 g melts or freezes in a minute for each degree between the pavement and the freezing point, until the two meet. Glaze melts first, then packed ice, loose snow and ridges. Salt stays in the water that's left.
- A `wet` lane dissolves up to 10 g of falling snow a minute, even when that makes its brine weak enough to freeze.
- Water beyond a film of 150 g drains at 2% a minute, and takes its salt along.
- For the whole lane, a minute's melting or freezing is rounded up to a gram, and its draining down. Snowfall, lost salt and all that traffic moves keep any part of a gram for the next minute, so they go at the same rates on a bridge as on a long road.

**Each vehicle**
- Packs 0.05% of the loose snow. If the lane has a quarter as much water as snow, it instead splashes 0.2% off the lane, half to each side.
- Knocks down 0.2% of a ridge. Half stays as loose snow, and a quarter goes to each side.
- Sprays away 0.03% of the water and salt.
- Drags 0.1% of the ridge at a junction that it uses into the nearest lane.

**Surfaces**
- A surface is the first that fits of `glazed` (100 g of glaze), `packed` (100 g of ice), `snowy` (250 g of snow and ridge), `wet` (50 g of water) and `dry`.
- A lane with less than 50 g of water is also `glazed` from 50 g of water and glaze together, `packed` from 50 g of water and ice together, and `snowy` from 250 g of snow, ridge and ice together.

**Outlooks**
- A step's fields that its kind doesn't read may hold anything.
- Each minute is looked at once all its steps are done, so a warning that comes and goes among one minute's steps makes no spell.
- A spell that's already on begins now. Spells are listed by first minute, and then as warnings or blocked junctions are.
- A refusal is the first that applies of a bad span, the first listed step with a bad minute or kind, and the first step that's refused when its turn comes. A step with both a bad minute and a bad kind is refused for its minute.
