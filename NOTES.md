# Notes

## Open questions
- **What is "repeated distance"?** It could be the meters along streets that the truck has already
  driven, or all the meters on which it isn't inspecting. The comparison prints both, as Repeated
  and Connecting. The tour is chosen by its total, so the choice is the same either way.
- **Is a street reachable if the truck can get there, but can't get back?** It's taken to be
  unreachable, since the tour has to end at the station.
- **Can the truck turn around at any junction?** The spec has no turn restrictions, so it's taken
  that it can.
- **Is one pass enough for a two-way street?** It's taken to be, in either direction.

## Rules that must always hold
1. Every listed street that the truck can reach, and come back from, is inspected exactly once.
2. Every other listed street is named, so that none is forgotten.
3. The drive starts and ends at the station, and each street begins where the last one ended.
4. The truck is never sent the wrong way along a one-way street, or into one that's too narrow.
5. Of the old tour and the balanced one, we get the shorter that keeps these rules.
