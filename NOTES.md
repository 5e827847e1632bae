# Notes

## Open questions
One is for the owner.

- **Does a rotor that the water can't turn forward at any speed have a held speed?** Yes, at rest. Its trials start there, and aren't failed for an overspeed that it could never reach. It captures no energy, which `compare` warns of if it's recommended.

SPEC.md is a short brief, and these readings were taken too, each on the safe side.

- **At what current is a scripted grid loss tried?** At every current that the setting would generate in: from the cut-in to its cut-out, and on to the fastest that a tide finds it generating in, in the study's steps. So a weak setting gets a low cut-out, and is rejected if that's below the lowest that the study accepts.
- **Is it survival if the rotor wasn't generating when the grid first dropped, or is still braking when the script ends?** No, but for an overspeed trip from a fast start that has a slower one. The first didn't test the loss, and in the second the brake's peak heat isn't known yet. A script's later outages may find the turbine in any mode.
- **What are a fault's reset conditions?** The grid has been back for a set time, the rotor has been at rest for a set time, and the brake has cooled to a set temperature. The study gives all three.
- **Do the blades pitch?** No. The brief names only generator control and a brake.

## Rules that must always hold
1. A setting is never recommended unless it survived every scripted grid loss within the speed, torque and brake heat limits, from both a warm and a cold brake and from both its fastest and its slowest held speed, at every current that its cut-out rests on. Its peaks cover them all.
2. Of the settings that qualify, the one that captured the most energy is recommended. That's the yearly energy if the tides have `per_year`, and `year` gives the same energy at that cut-out.
3. The controller is in exactly one mode at a time, and losing the grid always calls for the brake.
4. After a fault, the turbine doesn't restart until all of the reset conditions are met.
5. No peak is understated: a load at any step counts, and a simulation that broke down never passes.
6. Energy doesn't come from nowhere: the water's work ends up as electricity, heat, spin or shaft twist.
7. The same study always gives the same answer, and every setting meets the same water.
8. No setting gets a cut-out outside the range, or one at which a tide finds it generating in a faster mean current than it survived every grid loss in, with no step below skipped.
9. The range limits the cut-out alone. Where its ends are multiples of the step, narrowing it around a setting's cut-out leaves the setting's cut-out, energy and peaks as they were.
10. No script or tide passes with a stop unfinished.
11. All that's asked of a tide is asked of its run in every one of its seeds, even if it comes 0 times a year. How often a tide comes never changes a cut-out, a peak or a rejection.
12. Every step counts in exactly one column of `year`'s hours, and no yearly figure comes from a run that failed.
13. An overspeed fault never clears before its downtime is up, if the study gives one. It waits for the reset conditions too.
14. No run, outage or wait is a step out. They all go by the decimals as they're written.

## Other rules
- The modes are parked, generating, stopping, emergency stop and locked out. The faults are grid loss and overspeed, and the first cause is the one that's shown. If both come in one step, that's overspeed. The trip goes by the rotor's speed.
- A fault drops the generator's load at once. In a normal stop, the generator hands its load to the brake as that ramps up.
- A locked-out turbine whose brake slips goes back to an emergency stop.
- Each overspeed fault has its own downtime, in tides and scripts alike, which runs from the step in which it began. Neither a slip nor an outage starts it again. It goes by the cause that's shown, so a grid loss fault has none, even if the rotor passes its trip speed during the stop.
- A downtime is up at the first step that starts at least that long after, going by the decimals as they're written. So 62 s is always 6200 steps of 0.01 s. The reset's waits run alongside it.
- A run may end locked out. What's left of a downtime isn't counted, or carried into another run. The run ends in a downtime, and is warned of, unless it has the step at which that downtime is up. A rejected setting and a failed `year` print no energy, and get no warning.
- Every start needs a brake that's no hotter than the reset temperature, even after a normal stop.
- A grid loss trial starts at a held speed, and ignores the cut-in and the cut-out. A cold one differs from a warm one only in the brake's first temperature, and keeps the study's reset conditions. With no held speed, it starts just past the lower of the trip speed and the speed limit, and fails, even if the grid drops at 0 s.
- If a fast start that may trip early fails for something else, its reason leaves out the trip. With one held speed, no reason says `slow start`.
- The generator's power limit goes by its speed at the start of a step, so while it speeds up it can deliver a little more: 1802 kW of the example's 1800.
- A run's length over the time step may be exactly 1,000,000,000, going by the decimals as they're written. Above that, every command refuses the study and names the first such script, or else the first such tide. That's reported ahead of a time step that's too long.
- The tides may fill exactly 8784 hours a year, going by the decimals as they're written. Every command refuses a study with the first of these: only some tides have `per_year`, all are 0, or they fill more than that. Those are reported after a run of too many steps and a time step that's too long.
- A tide that gives `seeds` is named with its seed, even if it lists only one. A tide that gives `seed` isn't.
- A script or a tide has every step that starts at or before its end, from 0 s on. So `year`'s hours can be over the tides' lengths by up to a step for each time that a tide comes.
- A stop is counted at the step that it begins, even if an overspeed then makes it a trip too. A trip is counted when a fault begins from any other mode, so a locked-out brake that slips is no new trip.
- An outage covers the steps from the one that it starts in through the one that it ends in. A time on a boundary is in the later step.
- The reset's waits and the brake's delay are up at the first step that starts at least that long after the one that they began in. The brake's ramp runs from the end of the delay itself, even if that's inside a step.
- A tide starts parked with a cold brake, and its grid never drops. It ends at the first step that breaks a limit, so the peak that's shown for it is only where it got to.
- A tide whose last step is stopping or in an emergency stop fails, with `still braking when the tide ended`, and `compare` doesn't say that it was cut short. One that breaks a limit during a stop, even at its last step, is reported for the limit alone.
- An overspeed trip in a tide doesn't fail the setting if it stays within the limits and the stop finishes. It costs energy, and the rest of the run meets the turbine as the trip and its downtime left it.
- A peak that equals its limit passes. The speed limit applies to both ends of the shaft, and the torque limit in both directions. Thrust and blade root bending are reported, and have no limit.
- A run has broken down, and fails, if any number at any step is infinite or NaN, even one that has no limit.
- The currents tried are the cut-in, the multiples of the step, and both ends of the cut-out range. A grid loss is never tried above 100 m/s, which is the most that `--current` takes, however fast a tide is.
- When a grid loss fails above the range, the reason that's shown is the first run, by tide and then by seed, that generated above the last current survived, and not that grid loss.
- Only the study's seeds are tried. One is enough, and no margin is kept below the limits.
- An unknown field's message gives the line of its name, and not of its value.
- A time step that's refused is given the strictest bound's reason, and a step within all of the bounds.
- A tie in energy goes to the setting that's listed first.
- Above its last row, the fade table holds its last value. That's only reached after the heat limit is broken.
