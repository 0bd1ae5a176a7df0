# Notes

## Open questions
- **Is a lane that no truck has reached due a "second pass"?** SPEC.md only speaks of second passes. A forgotten lane is the worst one to keep quiet about, so it gets a warning too, which says that it has had no pass yet.
- **What are a truck's supplies?** SPEC.md names only salt, so fuel and drivers' hours are left to the console.
- **How fast do snow, salt and traffic act?** SPEC.md gives no rates. Ours are plausible round numbers for practice, and haven't been fitted to a real storm.

## What must always hold
1. **No snow is lost.** Every gram that fell on a road is on a lane, on a shoulder, across a junction or counted as runoff.
2. **A blade moves snow next door.** What it takes off a lane lands on the neighboring lane or shoulder, on the side that was ordered, and nowhere else.
3. **An empty truck spreads no salt.** No truck spreads more than it carries, and all the salt on the roads came out of a truck.
4. **A wet lane refreezes only when it's colder than the supplied freezing point for its brine.**
5. **No place that needs another pass goes without a warning,** and no clear place gets one.
6. **A mistyped order doesn't spoil the exercise.** It's refused with a reason, and changes nothing.
