# Reviews

## 2027-01-09, at acbed56
I found two bugs, and four gaps for the owner to decide. Each input is examples/fundy.json, with the changes that are given.

### What I tried
- About 80 odd files, values and options: repeated fields, a file cut short, other encodings, a pipe, odd names and extreme numbers. Each was read rightly or refused.
- 4,000 studies with extreme values put in at random. None panicked, or passed with a NaN. Two runs of 4 million steps outlasted my 10 s limit.
- 160 random tides and scripts with a downtime, checked step by step from their CSV in exact fractions. No overspeed cleared early, and `year`'s hours and trips matched the steps. No locked-out brake slipped in them.
- 2,000 random drivetrains, each at the longest step that the program suggests and at a twentieth of it.
- A tide of 223,201 rows, a script of 1,000 outages, and 20,000 tides. Each took under 12 s.
- The gaps that README.md and NOTES.md name.

### Bug 1: an accepted time step understates a peak by far more than 3%
**Input.** Set `drivetrain`'s inertias to 790 (rotor) and 880 (generator), its stiffness to 4640 and its damping to 144. Set `brake.delay_s` to 0.05, balanced's `brake_pressure` to 0.91, `limits.shaft_torque_knm` to 1900 and `time_step_s` to 0.045. Keep only that setting, and run `trial --setting balanced --loss blackout --current 2`.

**Right answer.** A failure, or a refusal of the step. The shaft reaches 2013 kNm with a step of 0.01 s, and 2042 kNm with 0.002 s. README.md says that a step that's too long is refused, and that a finer one raises a peak by about 3%, so that's the margin that a user would keep.

**What it did.** It accepted the step, and survived with 1884 kNm. The finer step's peak is 8.4% higher.

It's rare. Of 1,502 random trials that survived, 6 had a peak that rose by over 3.5%. The worst was 13% in shaft torque, and in another the speed went from 34.88 to 37.83 rpm, past its limit of 36. Both were in `reclose`. The example's own drivetrain was well within 3%.

### Bug 2: a tide can lose its last step, and pass when it should fail
**Input.** Keep only balanced, and set both ends of `cut_out` to 2.85. Replace the tides with `{"name": "t", "seed": 308, "current": [[0, 2.7], [425.9, 2.7]]}`. Run `compare`, or `tide --setting balanced --tide t --cut-out 2.85`.

**Right answer.** `still braking when the tide ended`, with no recommendation and exit code 1. NOTES.md says that a run has a step at its tide's last row if that's on a step, and 425.9 s is 42,590 steps of 0.01 s. The turbine is stopping in that step. Ending the tide at 425.901 s, which should add no step, shows that and gives this answer.

**What it did.** It printed `Recommended: balanced, with a cut-out of 2.85 m/s.` and exited with 0. `tide` says `Survived.`, and with `--csv 1` its last row is at 425.89 s.

It seldom changes a verdict, but the step is often lost: a tide of 97.6 s ends at 97.59 s, while those of 97.5 s and 97.7 s end on time. Two other times are a step out:
- With blackout's outage at 14.2 s, `trial` shows the emergency stop at 14.19 s, before the grid drops. At 14.1 s it shows 14.10 s.
- With that outage at 5 s for 20.005 s, a script of 80 s and a reset at 300 °C, the grid is back from 25.01 s. At 2 m/s, its 20 s wait ends at 45.02 s, and not 45.01 s.

### For the owner to decide
Each follows a documented rule, and could still hurt a user. In the first three, "trips" is balanced with a `trip_rpm` of 28.

1. **Should `compare` and `year` warn when a downtime outlasts its tide?** Dropping the rest can pick the wrong setting. Compare balanced and trips with a downtime of a week (604800 s). Give spring a `per_year` of 50, and replace neap with fundy_year.json's middling tide, in seed 33 alone, 1350 times a year. trips is recommended, with 2869 MWh/yr against 2404. But it trips 50 times a year, which is 8400 hours out of service, and `year` counts 222.1.
2. **Should safety be judged without the downtime too?** A longer downtime tests less, and so can raise a cut-out. Run trips alone in one tide, `[[0, 2.9], [20000, 2.9], [21000, 0]]` in seed 14. With no downtime, a cut-out of 2.90 m/s breaks the speed limit, and it gets 2.80. With a downtime of a day it gets 3.10, because it trips at 3929 s and sits out the other four fifths of the tide.
3. **Should the cut-out still be the highest safe one?** With a downtime, a lower one can earn much more. In the first study, with middling in seed 23, trips is given 3.10 m/s and 1516 MWh/yr. With `highest_m_s` at 3, it gets 2298 MWh/yr.
4. **Should a tide fail if it ends parked, with its brake slipping?** With a `brake_pressure` of 0.06 and a tide of `[[0, 4.2], [5, 4.2]]` in seed 1, `tide --cut-out 3` shows only "parked" and says `Survived.`, though the rotor has reached 15 rpm. If the tide goes on, it trips at 5.5 s and breaks the speed limit. I only saw this in `tide`, with a brake that's far too weak.

These gaps are real too, and README.md already warns of them. The owner has accepted the last two.
- **Currents between the steps.** With a shaft limit of 1880 kNm, balanced is recommended at 3.00 m/s with a peak of 1869. The gust at 2.94 m/s in seed 3 reaches 1889.
- **Other seeds.** Of seeds 1 to 200, 17 fail balanced in the gust at 3.00 m/s.
- **A brake between cold and warm.** With a `fade` of `[[0, 0.7], [60, 1.2], [120, 0.9], [600, 0.4]]`, balanced's blackout at 2 m/s peaks at 1381 kNm cold, 1372 warm, and 1536 from 60 °C.

## 2027-01-09, at 81ebc4e
I looked where the review above didn't: at the physics, the speed that a trial starts at, and other kinds of turbine. I found two bugs, another input for the first bug above, and one gap for the owner. Each input is examples/fundy.json, with the changes that are given.

### What I tried
- 1,600 random settings that hold the rotor in stall, as a fixed-pitch turbine often does in a fast current. Both bugs came from these.
- `curve` for 150 rotors of 1 to 6 blades, against my own steady blade element solver. Of 3,384 power coefficients, all but 11 agreed to 0.001. Those 11 were at the runaway speed, with the twist lowered by over 2°. None was above the Betz limit.
- The whole example scaled down to a 0.5 m rotor. Its cut-outs and recommendation were the same, and its figures scaled as they should.
- The energy balance in 200 random trials, from their CSV. It closed to about 1% at worst, and the power was never 0.1% over its limit.
- 40 consecutive seeds, some negative. They had the right mean and intensity, and each gave different water.
- 2,500 trials of the example's drivetrain, each at two time steps. In 1,000 of them I varied the eddies, the turbulence and the number of blades.
- 15 more odd files, such as a foil that's given twice, an extra column, a `null` and a negative current. Each was read rightly or refused.

### Bug 1: a setting that runs in stall is recommended, though a grid loss at its cut-out breaks the torque limit
**Input.** Keep only balanced and blackout. Set balanced's `hold_rpm` to 7, its `hold_gain_knm_per_rpm` to 400 and its `brake_pressure` to 0.59. Set `generator.max_torque_knm` to 800, `limits.shaft_torque_knm` to 1400, and `turbulence_intensity` to 0, so that no seed matters. Run `compare`.

**Right answer.** A cut-out below 3.40 m/s, or none. SPEC.md says that a recommended setting survives every grid loss within the torque limit, and rule 1 asks that at every current up to its cut-out. In the spring tide this turbine generates at 7.6 rpm in 3.4 m/s, and never passes 7.7 rpm, as `tide --setting balanced --tide spring --cut-out 3.4` shows. If the grid drops then, its shaft reaches 1484 kNm.

To see that, add this script, which brings the current up slowly to 3.4 m/s and then drops the grid. Run `trial --setting balanced --loss slow --current 1.7`.

    {"name": "slow", "duration_s": 230, "outages": [{"at_s": 200, "lasts_s": 600}], "gust": {"at_s": 0, "lasts_s": 400, "rise": 1}}

It fails with `shaft torque 1484 > 1400 kNm`, from a warm brake or a cold one. A rise that's ten times slower gives 1486, and a step of 0.002 s gives 1478.

**What it did.** It printed `Recommended: balanced, with a cut-out of 3.40 m/s.` with a shaft peak of 1301 kNm, and exited with 0. The real peak is 14% higher. `trial --setting balanced --loss blackout --current 3.4` shows that the grid loss was tried from 22.63 rpm, three times the speed that the turbine runs at in its tides. Nothing in README.md's list of what wasn't tried warns of this.

### Bug 2: a setting that runs in stall is rejected for an overspeed, at a current where its generator holds it
This may share a cause with bug 1, but it errs the other way.

**Input.** Keep only balanced. Set its `hold_rpm` to 8, its `hold_gain_knm_per_rpm` to 400 and its `trip_rpm` to 14. Set `generator.max_torque_knm` to 800 and `cut_out.lowest_m_s` to 3. Run `compare`, and `trial --setting balanced --loss blackout --current 3.1`.

**Right answer.** It's recommended at 3.30 m/s, as the same setting is with a `trip_rpm` of 10. A turbine that never reaches 10 rpm before the grid drops can't trip at 14. NOTES.md says that a trial starts at the balanced speed, and fails at once if the generator can't hold the rotor below its trip speed. This generator can: through the whole spring tide, with a cut-out of 3.3 m/s, the peak is 8.804 rpm.

**What it did.** `compare` rejected it, with `grid loss "blackout" at 2.90 m/s, seed 1: tripped on overspeed before the grid was lost`, and exited with 1. `trial` began at 14.00 rpm, already in an emergency stop at 0 s.

With `lowest_m_s` left at 2.5, a `trip_rpm` of 10, 12, 14, 18 and 32 gives cut-outs of 3.30, 3.00, 2.70, 2.90 and 3.10 m/s. The energy runs from 2008 down to 1634 kWh, so this can also put settings in the wrong order.

### More on the earlier bug 1, a time step that understates a peak
It affects the example's own drivetrain too, which the review above didn't see. With no change to the example, `trial --setting balanced --loss reclose --current 2.3 --seed 414` peaks at 14.52 rpm, and with a step of 0.001 s at 15.47, which is 6.5% higher. At 1.9 m/s in seed 1410, the thrust goes from 425.3 to 494.7 kN, or up by 16%. Of 1,500 such trials, 17 had a peak that rose by over 3.5%. Both of these are far below the example's highest peaks.

### For the owner to decide
**Should a run with `--csv` say that it failed?** With no change to the example, `tide --setting balanced --tide spring --cut-out 3.1 --csv 100` breaks the speed limit and is cut short. Its rows just end at 6327 s of 22,320, and the fastest is 31.48 rpm against a limit of 36. It prints no message, even on standard error. The exit code is 1, as documented, but that's easily lost in a pipe to a plot.
