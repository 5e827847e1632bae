# Notes

## Open questions
SPEC.md is a short brief. These are the readings taken, each on the safe side.

- **At what current is a scripted grid loss tried?** At every current that the setting would generate in: from the cut-in to its cut-out, in the study's steps. So a weak setting gets a low cut-out, and is rejected if that's below the lowest that the study accepts.
- **Is it survival if the rotor wasn't generating when the grid dropped, or is still braking when the script ends?** No. The first didn't test the loss, and in the second the brake's peak heat isn't known yet.
- **What are a fault's reset conditions?** The grid has been back for a set time, the rotor has been at rest for a set time, and the brake has cooled to a set temperature. The study gives all three.
- **Do the blades pitch?** No. The brief names only generator control and a brake.

## Rules that must always hold
1. A setting is never recommended unless it survived every scripted grid loss within the speed, torque and brake heat limits, at every current tried up to its cut-out.
2. Of the settings that qualify, the one that captured the most energy is recommended.
3. The controller is in exactly one mode at a time, and losing the grid always calls for the brake.
4. After a fault, the turbine doesn't restart until all of the reset conditions are met.
5. No peak is understated: a load at any step counts, and a simulation that broke down never passes.
6. Energy doesn't come from nowhere: the water's work ends up as electricity, heat, spin or shaft twist.
7. The same study always gives the same answer, and every setting meets the same water.
