# Notes

## Open questions
- **What is "repeated distance"?** It could be the meters along streets that the truck has already
  driven, or all the meters on which it isn't inspecting. The comparison prints both, as Repeated
  and Connecting. The tour is chosen by its total, so the choice is the same either way.
- **Is a street reachable if the truck can get there, but can't get back?** It's taken to be
  unreachable, since the tour has to end at the station.
- **Can the truck turn around at any junction?** The spec has no turn restrictions, so it's taken
  that it can.
- **Is one pass enough for a two-way street?** It's taken to be, in either direction.
- **Is a different length enough to tell two rows apart?** It's taken to be, since the turn list
  gives it. But then a block that's entered twice, as 100 m and as 101 m, is inspected twice, and a
  limit on just one of the rows doesn't keep the truck out. Such rows could be refused too.
- **If the C module crashes, or misses a drive, should the other tour be printed?** The command
  stops with no turn list, so that the bug is noticed. It could print the other tour, with a
  warning, where there is one. No file is known to cause this.
- **Should junctions whose names nearly match be joined, or refused?** O'Higgins and O’Higgins are
  two junctions, as are names that differ by an accent, an inner space or an invisible character. So
  a slip can cause a detour, or have a street named as out of reach.

## Rules that must always hold
1. Every listed street that the truck can reach, and come back from, is inspected exactly once.
2. Every other listed street is named, so that none is forgotten.
3. The drive starts and ends at the station, and each street begins where the last one ended.
4. The truck is never sent the wrong way along a one-way street, or into one that's too narrow.
5. Of the old tour and the balanced one, we get the shorter that keeps these rules.
6. Each row's direction, width limit and listing are planned for as they were written.
7. A driver who follows the turn list drives the chosen tour, and never has to guess between streets.

## Other rules
- A listed street is inspected the first time that the truck drives it.
- If the two tours are equally long, the balanced one is chosen.
- The same file and options always give the same tour.
- A truck that's exactly as wide as a street's limit may use it.
- A width has at most two decimal places, after a point or a comma. Further zeros are ignored.
- A length is from 1 to 4,294,967,295 meters.
- Junction names that differ only in case, or in spaces at either end, are the same junction. Accents
  count. The first spelling in the file is the one that's printed.
- Two rows with the same name, ends and length are refused, unless their headings show that they run
  in different directions, or they're one-way in opposite directions. Any other two are two streets.
- Sí and si mean yes, and the headings O, SO and NO mean W, SW and NW.
- A blank one_way or inspect is refused. Empty rows and unknown columns are ignored, but two
  columns with the same name are refused.
- Cells may also be separated by tabs or bars.
- The header is the first row that isn't empty, and has to be on one line.
- A quoted cell in any other row may have several lines, unless that row has as many separators
  inside its cells as between them. Then it's refused, since stray quotes may have hidden a street.
- The station has to be a junction in the file.
- If no listed street can be reached, the truck stays at the station.
- The turn list puts several streets on one line only if they have the same name and heading, and
  the truck inspects all of them or none.
- A line also ends before it would come to a junction for the second time. Where two streets with
  the same name and heading leave a junction, the one that's taken gets a line of its own. A blank
  heading counts as the same as any other.
- After a street with no heading, the next line gives a compass heading. It says "Take" if its own
  street has none.
