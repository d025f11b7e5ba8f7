# Notes

## Open questions
None.

## Rules that must always hold
1. Every listed street that the truck can reach, and come back from, is inspected exactly once.
   With `--minutes`, that's every listed street that fits in an outing of its own, over all the
   outings. Every other listed street is named, even a closed one, so that none is forgotten.
2. The drive, or each outing, starts and ends at the station, and each street begins where the last
   one ended.
3. The truck is never sent the wrong way along a one-way street, or into one that's too narrow or
   closed.
4. No outing takes longer than `--minutes`, by its exact time.
5. Of the nearest-first tour and the balanced one, we get the shorter that keeps these rules. With
   `--minutes`, they're compared once they're cut.
6. Each row's direction, width limit and listing are planned for as they were written.
7. A driver who follows the turn list drives the chosen tour, and never has to guess between streets.
8. No plan is printed for a file in which two junctions have nearly the same name, or with two rows
   that a driver could tell apart only by their lengths, or by nearly the same names.
9. No plan is printed from a row that might hide another without a warning that gives its line.
10. What a properly quoted note says never changes the plan. Nor does it cost the file its plan,
    apart from the refusal of stray quotes.

## Other rules
These are the ones that neither SPEC.md nor README.md gives.

### The drive
- The truck may turn around at any junction.
- One pass, in either direction, inspects a two-way street.
- If no listed street can be reached, the truck stays at the station.
- A tour that breaks a rule is shown as `invalid` in the comparison, and isn't cut into outings.
- A listed street that's closed is reported as `closed`, even if it's also too narrow or cut off.

### Outings
- A listed street waits for its turn in the tour's order, and every other pass along it says `drive`.
- A street that fits alone only in its other direction is reversed.
- Of equally good cuts, we get the one with the most streets in the first outing, then in the
  second, and so on.
- A street is only called too far if the truck could otherwise reach it and come back.

### The turn list
- Several streets are put on one line only if they have the same name and heading, and the truck
  inspects all of them or none.
- A line also ends before it would come to a junction for the second time. Where two streets with
  the same heading, and the same or nearly the same name, leave a junction, the one that's taken gets
  a line of its own. A blank heading counts as the same as any other.
- After a street with no heading, the next line gives a compass heading. It says "Take" if its own
  street has none.
- A junction is printed in its first spelling in the file, even if that's in a closed row.
- The outings' numbers, distances and times have commas for thousands. The numbers of a turn list's
  lines don't, and nor may those on the command line.

### Reading the file
- The header is the first row that isn't empty, and has to be on one line. A lone CR inside its
  quotes is treated as in any other row. Two columns with the same name are refused.
- The separator is the one that gives the header the most of the required columns.
- An empty row is ignored, but gets the warning if it has a line break inside quotes.
- A row with a note and nothing else is refused for its blank street, since it may be a street that
  was never filled in.
- A length is from 1 to 4,294,967,295 meters.
- A width has at most two decimal places, after a point or a comma. Further zeros are ignored.
- A blank one_way or inspect is refused. Sí and si mean yes, and the headings O and SO mean W
  and SW.
- The letters and digits that make a name are Unicode's letters and decimal digits, apart from the
  invisible ones. So º is a name, but ½ and the single character Ⅳ aren't.
- An accent is any mark that Unicode can split off a Latin, Greek or Cyrillic letter, so ü counts as
  u, but ø isn't o. The invisible characters are Unicode's default ignorable ones, and the control
  characters that aren't white space.

### Refusals and warnings
- A refusal names one kind of problem. Options come first, then unreadable rows and cells, then
  spellings, then doubled streets, then an unknown station, then the first `--closed` that matches
  no row. Closed rows are checked like any others.
- Each further spelling of a junction is reported once, beside the first spelling, in the order that
  they first appear, with `from` before `to`. Of the doubled streets, only the first is reported.
- The station has to be a junction in the file, apart from case and outer spaces. A name that's only
  nearly the same won't do.
- A mistyped option, such as `--close`, is refused with a "Did you mean".
- The warnings come before the report. A run that prints no plan gives none.
