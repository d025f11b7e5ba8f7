# Notes

## Open questions
- Should a row that has a note and nothing else be ignored? Rule 15 could be read that way, but it
  may be a street whose cells were never filled in. For now it's refused for its blank street.

## Rules that must always hold
1. Every listed street that the truck can reach, and come back from, is inspected exactly once.
   With `--minutes`, that's every listed street that fits in an outing of its own, over all the
   outings.
2. Every other listed street is named, even a closed one, so that none is forgotten.
3. The drive, or each outing, starts and ends at the station, and each street begins where the last
   one ended.
4. The truck is never sent the wrong way along a one-way street, or into one that's too narrow.
5. Of the old tour and the balanced one, we get the shorter that keeps these rules. With
   `--minutes`, they're compared once they're cut.
6. Each row's direction, width limit and listing are planned for as they were written.
7. A driver who follows the turn list drives the chosen tour, and never has to guess between streets.
8. No plan is printed for a file in which two junctions have nearly the same name.
9. No plan is printed for a file with two rows that a driver could tell apart only by their lengths,
   or by nearly the same names.
10. Looking for those two slips never costs any other file its plan, or changes it.
11. No outing takes longer than `--minutes`, by its exact time.
12. The truck is never sent along a closed street.
13. Without `--closed`, no street is closed, and the town is planned for just as it was read.
14. No plan is printed from a row that might hide another without a warning that gives its line.
15. What a properly quoted note says never changes the plan. Nor does it cost the file its plan,
    apart from the refusal of stray quotes.

## Other rules
- The comparison gives both Connecting and Repeated. The tour is chosen by its total.
- A street that the truck can get to, but not back from, is out of reach.
- The truck may turn around at any junction.
- One pass, in either direction, inspects a two-way street.
- If the old module crashes or misses a drive, the command stops loudly, with no turn list.
- A listed street is inspected the first time that the truck drives it. In outings, it waits for its
  turn in the tour's order, and every other pass along it says `drive`.
- If the two tours are equally long, the one with fewer outings is chosen, and then the balanced one.
- For the outings, both tours are planned as if the streets that are too far weren't listed. A tour
  that breaks a rule isn't cut, and counts as invalid.
- The outings keep the tour's order and directions, but a street that fits alone only in its other
  direction is reversed. Every drive out, between inspections and home is a shortest legal one.
- The cuts give the fewest outings, then the least distance, then the most streets in the first
  outing, in the second, and so on.
- A street is only called too far if the truck could otherwise reach it and come back.
- The outings' numbers, distances and times have commas for thousands. The numbers of a turn list's
  lines don't, and nor may those on the command line.
- The same file and options always give the same tour.
- With `--closed`, both tours are the very ones that the file would give without the closed rows,
  ties included. A junction is still printed in its first spelling, even if that's in a closed row.
- A mistyped `--closed`, such as `--close`, is refused with a "Did you mean", as other options are.
- A listed street that's closed is reported as `closed`, even if it's also too narrow or cut off.
- A truck that's exactly as wide as a street's limit may use it.
- A width has at most two decimal places, after a point or a comma. Further zeros are ignored.
- A length is from 1 to 4,294,967,295 meters.
- The letters and digits that make a name are Unicode's letters and decimal digits, apart from the
  invisible ones. So º is a name, but ½ and the single character Ⅳ aren't.
- Junction names that differ only in case, or in spaces at either end, are the same junction. The
  first spelling in the file is the one that's printed.
- An accent is any mark that Unicode can split off a Latin, Greek or Cyrillic letter, so ü counts as
  u, but ø isn't o. The invisible characters are Unicode's default ignorable ones, and the control
  characters that aren't white space.
- Each further spelling of a junction is reported once, beside the first spelling, in the order that
  they first appear, with `from` before `to`. Of the doubled streets, only the first is reported.
- A refusal names one kind of problem. Options come first, then unreadable rows and cells, then
  spellings, then doubled streets, then an unknown station, then the first `--closed` that matches
  no row. Closed rows are checked like any others.
- Sí and si mean yes, and the headings O, SO and NO mean W, SW and NW.
- A blank one_way or inspect is refused. Empty rows and unknown columns are ignored, but two
  columns with the same name are refused.
- The separator is the one that gives the header the most of the required columns.
- The header is the first row that isn't empty, and has to be on one line. A lone CR inside its
  quotes is treated as in any other row.
- An empty row with a line break inside quotes gets the warning too.
- The warnings come before the report. A run that prints no plan gives none.
- The station has to be a junction in the file, apart from case and outer spaces. A name that's only
  nearly the same won't do.
- If no listed street can be reached, the truck stays at the station.
- The turn list puts several streets on one line only if they have the same name and heading, and
  the truck inspects all of them or none.
- A line also ends before it would come to a junction for the second time. Where two streets with
  the same heading, and the same or nearly the same name, leave a junction, the one that's taken gets
  a line of its own. A blank heading counts as the same as any other.
- After a street with no heading, the next line gives a compass heading. It says "Take" if its own
  street has none.
