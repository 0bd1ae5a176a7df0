# Reviews

## 2027-01-09, at 21b1bd9
One minor bug, and four gaps for the owner to decide on.

**Tried,** from C against a release build:
- 60,000 random exercises with wild numbers and codes among the orders, each with an outlook that was then lived through. Spells, refusals, shortfalls and the books all agreed, and memory didn't grow.
- Outlooks from four threads at once, the last minute of the 366 days, empty slices, odd tables, and README.md's two samples.
- Waits on 34,000 icy lanes, from -1 to -20 °C, on roads of 10 m to 8 km, with and without traffic. A few more had snow falling.
- Speed. A day's outlook for 5,000 lanes took 0.4 s, and 1.7 s with a table of 234 rows or with 100,000 junctions.

Below, the road is 250 m with one lane of 400 cm, the table is TICKET.md's, and salt is in grams per square meter with the blade raised. To make "the icy lane at T", let 400 fall at +2.0 °C for 60 minutes, stop the snow, wait 30, set the lane to T, and wait 20. The clock is then at 110.

### Bug: in a wait, "salt it" blinks back on for a minute at a time
- **Input.** Make the icy lane at -11.0 °C. At 110, set its traffic to 150 vehicles an hour and spread 10. Read the warnings each minute, or ask for an outlook of 25 minutes with no plan.
- **Right answer.** `refrozen` from 110 to 112, and then nothing until the wait is over at 130. From 112 the lane has over 50 g of water on each square meter, and its brine isn't freezing. No snow falls, the pavement stays the same, and NOTES.md has traffic spray away water and salt at one rate, so nothing weakens the brine. That is the answer with no traffic, or on a road of 100 m or 1,000 m.
- **What it did.** It also warned "meltwater has refrozen, so salt it" at 117 and at 119, for one minute each, which invites the second truck that the wait is there to stop. On a road of 249 m it did so at 115, 117 and 124, and on one of 8,000 m at 123.
- **How often.** With 10 g of salt, on random roads of 20 to 2,000 m under 50 to 1,200 vehicles an hour, it happened in 4,978 of 10,000 waits from -10 to -13 °C, and in 112 of 10,000 on milder pavement.
- **No claim is broken.** In those minutes the lane's freezing point reads -10.9 °C and not -11.0, and 1 g freezes on the whole 1,000 m², so rule 8 is met to the letter.

A warning can also blink off, outside a wait, though that's rare. Make the icy lane at -15.2 °C, set 2 vehicles an hour and spread 60. It has weak brine from 130 on, but for single minutes at 424, 440, 458 and five more, so an outlook of 720 minutes gives nine spells of it.

### For the owner to decide
README.md or NOTES.md names each of these, and each could mislead a dispatcher.
1. **A lane that's frozen solid still says "salt it" straight after the pass,** which is what the wait's ticket complained of. This is the open question in NOTES.md. I salted 2,400 lanes that had frozen or been packed dry, from -1 to -20 °C, with 10 to 40 g. Every one was still listed in the minute of the pass, and 220 were for the whole wait. The icy lane at -5.0 °C, given 20, is listed from 110 to 112. At -14.0 °C, given 10, it never leaves the list. The ticket says that neither should be warned of before 130.
2. **Falling snow cuts a wait short,** by the other half of that question. Spread 20 on the icy lane at -5.0 °C as 1,000 begins to fall, and "salt it" is back at 121, and not 130.
3. **A thaw clears nothing off a junction, and dries no lane.** After a week at +10.0 °C with no traffic, a plowed-in junction was still blocked, and its lane was still wet enough to glaze in the next frost. That matters if an exercise has two storms.
4. **A table's first row needn't be near 0 °C.** NOTES.md says that it must start at plain water, but only its strength is checked. A table typed in Fahrenheit, as 0 at 320 and 233 at -60, is accepted, and then snow lies unmelted on pavement at +10.0 °C.

I also saw `plow_Reason_describe(6)` abort the process, as README.md says it will. No order can reach that.
