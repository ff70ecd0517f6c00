# Notes

## Open questions about the spec
- **Which way is the flood?** Currents alone can't say, since it takes the water level or a map.
  The user can give a rough bearing. Without one, the flood is taken to be the eastward stream
  (northward, if the tide runs due north and south), and the chart says that this was assumed.
- **Which of two close rhythms is dropped?** The one that's later in the list, so the list should
  begin with the strongest. A record that can't separate them can't say which is stronger.
- **What kind of turbine?** One that works both ways along a fixed axis, and whose power goes with
  the cube of the flow along that axis. It has no cut-in speed, rated power or losses.

## Rules that must always hold
1. Two rhythms too close to separate in my record are never both fitted.
2. Every rhythm that I list is either fitted or named on the chart as dropped, with a true reason.
3. Each reading appears in exactly one of flood, ebb or slack.
4. Bearings always show where the water is going.
5. No heading captures more energy than the one that the chart recommends.
6. Each ellipse is the path that its rhythm traces in the least-squares fit of my readings.
