# Reviews

## 2027-01-09, at 21b1bd9
One minor bug, and four gaps for the owner to decide on.

**Tried,** from C against a release build:
- 60,000 random exercises with wild numbers and codes among the orders, each with an outlook that was then lived through. Spells, refusals, shortfalls and the books all agreed, and memory didn't grow.
- Outlooks from four threads at once, the last minute of the 366 days, empty slices, odd tables, and README.md's two samples.
- Waits on 34,000 icy lanes, from -1 to -20 °C, on roads of 10 m to 8 km, with and without traffic. A few more had snow falling.
- Speed. A day's outlook for 5,000 lanes took 0.4 s, and 1.7 s with a table of 234 rows or with 100,000 junctions.

Below, the road is 250 m with one lane of 400 cm, the table is TICKET.md's, and salt is in grams per square meter with the blade raised. To make "the icy lane at T", let 400 fall at +2.0 °C for 60 minutes, stop the snow, wait 30, set the lane to T, and wait 20. The clock is then at 110.

### Bug: in a wait, "salt it" blinks back on for a minute at a time
- **Input.** Make the icy lane at -11.0 °C. At 110, set its traffic to 150 vehicles an hour and spread 10. Read the warnings each minute, or ask for an outlook of 25 minutes with no plan.
- **Right answer.** `refrozen` from 110 to 112, and then nothing until the wait is over at 130. From 112 the lane has over 50 g of water on each square meter, and its brine isn't freezing. No snow falls, the pavement stays the same, and NOTES.md has traffic spray away water and salt at one rate, so nothing weakens the brine. That is the answer with no traffic, or on a road of 100 m or 1,000 m.
- **What it did.** It also warned "meltwater has refrozen, so salt it" at 117 and at 119, for one minute each, which invites the second truck that the wait is there to stop. On a road of 249 m it did so at 115, 117 and 124, and on one of 8,000 m at 123.
- **How often.** With 10 g of salt, on random roads of 20 to 2,000 m under 50 to 1,200 vehicles an hour, it happened in 4,978 of 10,000 waits from -10 to -13 °C, and in 112 of 10,000 on milder pavement.
- **No claim is broken.** In those minutes the lane's freezing point reads -10.9 °C and not -11.0, and 1 g freezes on the whole 1,000 m², so rule 8 is met to the letter.

A warning can also blink off, outside a wait, though that's rare. Make the icy lane at -15.2 °C, set 2 vehicles an hour and spread 60. It has weak brine from 130 on, but for single minutes at 424, 440, 458 and five more, so an outlook of 720 minutes gives nine spells of it.

### For the owner to decide
README.md or NOTES.md names each of these, and each could mislead a dispatcher.
1. **A lane that's frozen solid still says "salt it" straight after the pass,** which is what the wait's ticket complained of. This is the open question in NOTES.md. I salted 2,400 lanes that had frozen or been packed dry, from -1 to -20 °C, with 10 to 40 g. Every one was still listed in the minute of the pass, and 220 were for the whole wait. The icy lane at -5.0 °C, given 20, is listed from 110 to 112. At -14.0 °C, given 10, it never leaves the list. The ticket says that neither should be warned of before 130.
2. **Falling snow cuts a wait short,** by the other half of that question. Spread 20 on the icy lane at -5.0 °C as 1,000 begins to fall, and "salt it" is back at 121, and not 130.
3. **A thaw clears nothing off a junction, and dries no lane.** After a week at +10.0 °C with no traffic, a plowed-in junction was still blocked, and its lane was still wet enough to glaze in the next frost. That matters if an exercise has two storms.
4. **A table's first row needn't be near 0 °C.** NOTES.md says that it must start at plain water, but only its strength is checked. A table typed in Fahrenheit, as 0 at 320 and 233 at -60, is accepted, and then snow lies unmelted on pavement at +10.0 °C.

I also saw `plow_Reason_describe(6)` abort the process, as README.md says it will. No order can reach that.

## 2027-01-09, at 3231fea
No new bug, and four more gaps for the owner to decide on. The code is as it was for the review above, so its bug and gaps still stand.

**Tried,** from C against a release build, where that review hadn't looked:
- A floating-point model of a minute, written out from NOTES.md's rules. It ran on 4,000 roads of up to six unequal lanes, with junctions on both sides and random freezing tables, some with flat stretches. In 8.5 million lane-minutes every surface, warning and freezing point agreed, and each whole lane's weights were within 7 g.
- 130,000 nights of steady weather, most with snow falling, on one to three lanes. No warning flickered for long.
- 30,000 of those nights on roads of 30 m, 250 m and 20 km. In 13, the shortest and longest roads' warnings differed for half an hour or more. In the five that I reran, roads of 250 m and up agreed, but for blinks like the one above. One 30 m road differed only by 100.00 g of glaze against 99.99.
- A dispatcher who does just what each warning advises, with ordinary amounts of salt.
- The sample console's reports, against its own outlook.
- The header as C99, C11 and C++, a shared object, a storm that's moved in memory, an outlook that outlives its storm, and four threads each changing its own storm. Valgrind found no leak or race.
- Speed. A million trucks loaded in 0.01 s, a plan of two million steps took 0.3 s in its slowest order, and a four-hour outlook for 200,000 lanes took 3.8 s.

Roads, the table and salt are as above, and weights are per square meter.

### For the owner to decide
None of these breaks a rule in README.md or NOTES.md. The first matters most.
1. **"Salt it" is the only advice for a lane that needs a plow.** Spread 20 on a bare lane at -5.0 °C, let 2,400 fall for 60 minutes, and stop the snow. The lane has 2,143 g of loose snow, which is short of deep, so it's warned "the water on it is close to freezing, so salt it". Spread 20 each time that it says so, at least 20 minutes apart, and it takes 13 passes and over five hours to leave the list for good. At -11.0 °C it takes 22. One pass that also plows ends the warning at once, but no warning suggests that. On 1,503 such lanes, from -2 to -12 °C, with 1,000 to 2,500 g fallen and up to 300 vehicles an hour, following the advice took 7.3 passes on average, and plowing as well took 1.5. This too teaches dispatchers to empty their trucks. The test that advice works spreads 1,000 g at once, so it doesn't see this. Should loose snow on such a lane call for a plow first?
2. **A blade never takes salt, so salting ahead of the plow wastes none.** NOTES.md gives this rule. Let 10,000 fall at -5.0 °C for 60 minutes, stop the snow, spread 20 on top, and plow to the right a minute later. The blade takes 9,952 g of snow, and all 20 g of salt stays on the lane, as if it had gone down behind the blade. plow.h says that "salt is wasted on deep snow", but a dispatcher who sends the trucks in that order won't learn it.
3. **Two easy slips in C are taken as other good orders,** and aren't refused.
   - Sides and blades number left and right differently, and both are plain integers. A pass with `.blade = plow_Side_right` plows to the *left*, with no warning from `-Wall -Wextra`, and `plow_Side_left` raises the blade. A junction that's added on `plow_Blade_left` goes on the right.
   - A plan's step with no `.kind` is `set_weather`, with no snow at 0 °C. Let 1,000 fall at -5.0 °C, and plan a pass to the right at 60 without its kind. An outlook of 360 minutes is all clear. With the kind, it has deep snow from 210.
4. **The sample console's night seems to contradict its own outlook.** The outlook warns of Highway 9 lane 0 from 10:00, and the 10:00 report doesn't. It ends lane 1's warning at 06:00, and the 06:00 report still has it. The library is right both times, since the console prints each report before it sets that hour's weather. But README.md offers it as the console to start from.
