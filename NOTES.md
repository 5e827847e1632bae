# Notes

## Open questions
There are none.

## Rules that must always hold
1. A setting gets a cut-out only inside the range, and only if it survived every scripted grid loss within the speed, torque and brake heat limits. That's from both a warm and a cold brake, and from both its fastest and its slowest held speed. It's at each of the study's currents, with none skipped, from the cut-in up to both the cut-out and the fastest mean current that a tide finds it generating in.
2. All that's asked of a tide is asked of its run in every one of its seeds, even if it comes 0 times a year. How often a tide comes never changes a cut-out, a peak or a rejection.
3. No script or tide passes if its simulation broke down, or with a stop unfinished.
4. No peak is understated. A load at any step counts, and a setting's peaks cover every run that its cut-out rests on.
5. Of the settings that get a cut-out, the one that captured the most energy is recommended, and no other ever is. That's the yearly energy if the tides have `per_year`, and `year` gives the same energy at that cut-out.
6. The range limits the cut-out alone. Where its ends are multiples of the step, narrowing it around a setting's cut-out leaves the setting's cut-out, energy and peaks as they were.
7. The controller is in exactly one mode at a time, and losing the grid always calls for the brake.
8. A fault never clears, and so the turbine never restarts, until all of the reset conditions are met. An overspeed also waits until its downtime is up, if the study gives one.
9. Energy doesn't come from nowhere: the water's work ends up as electricity, heat, spin or shaft twist.
10. The same study always gives the same answer, and every setting meets the same water.
11. Every step counts in exactly one column of `year`'s hours, and no yearly figure comes from a run that failed.
12. No run, outage or wait is a step out. They all go by the decimals as they're written, so 62 s is always 6200 steps of 0.01 s.
    - A script or a tide has every step that starts at or before its end, from 0 s on.
    - An outage covers the steps from the one that it starts in through the one that it ends in. A time on a boundary is in the later step.
    - A downtime, each of the reset's waits and the brake's delay are up at the first step that starts at least that long after the one that they began in.

## Other rules
### The turbine
- The modes are parked, generating, stopping, emergency stop and locked out. A fault keeps its first cause, which is the one that's shown.
- In a normal stop, the generator hands its load to the brake as that ramps up.
- The brake's ramp runs from the end of its delay, even if that's inside a step.
- The reset's waits run alongside a downtime, and an outage doesn't start the downtime again.
- Every start needs a brake that's no hotter than the reset temperature, even after a normal stop.
- The generator's power limit goes by its speed at the start of a step, so while it speeds up it can deliver a little more: 1802 kW of the example's 1800.
- Above its last row, the fade table holds its last value. That's only reached after the heat limit is broken.

### Runs
- A peak that equals its limit passes. The speed limit applies to both ends of the shaft, and the torque limit in both directions. Thrust and blade root bending have no limit.
- A run has broken down if any number at any step is infinite or NaN, even one that has no limit.
- A grid loss trial ignores the cut-in and the cut-out, and its later outages may find the turbine in any mode. A cold one differs from a warm one only in the brake's first temperature, and keeps the study's reset conditions.
- With no held speed, a trial starts just past the lower of the trip speed and the speed limit, so it fails even if the grid drops at 0 s. But a rotor that the water can't turn forward at any speed is held at rest, and its trials start there.
- A tide starts parked with a cold brake, and its grid never drops. If it breaks a limit, the peak that's shown is only where it had got to at that step.
- An overspeed trip in a tide doesn't fail the setting if it stays within the limits and the stop finishes. It costs energy, and the rest of the run meets the turbine as the trip and its downtime left it.
- A run may end locked out. After an overspeed, it ends in a downtime unless it has the step at which that downtime is up.

### What's printed
- If a fast start that may trip early fails for something else, its reason leaves out the trip. With one held speed, no reason says `slow start`.
- A tide whose last step is stopping or in an emergency stop fails with `still braking when the tide ended`. One that breaks a limit during a stop is reported for the limit alone. A tide that breaks a limit or breaks down is said to be cut short, even at its last step, and no other is.
- A tide that gives `seeds` is named with its seed, even if it lists only one. A tide that gives `seed` isn't.
- When a grid loss fails above the range, the reason that's shown is the first run, by tide and then by seed, that generated above the last current survived, and not that grid loss.
- A rejected setting and a failed `year` get no downtime warning, since they print no energy.
- `year`'s hours can be over the tides' lengths by up to a step for each time that a tide comes.
- A stop is counted even if an overspeed then makes it a trip too. A locked-out brake that slips is no new trip.

### Refusing a study
- Every command refuses a study with the first of these that applies:
  1. A run has too many steps. The first such script is named, or else the first such tide.
  2. The time step is too long. The message has the strictest bound's reason.
  3. Only some tides have `per_year`.
  4. Every `per_year` is 0.
  5. The tides fill more than a leap year.
- A run's length may be exactly 1,000,000,000 time steps, and the tides may fill exactly 8784 hours, going by the decimals as they're written.
- An unknown field's message gives the line of its name, and not of its value.
