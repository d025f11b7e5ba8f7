# The Hydrant Inspection Drive
Plans a fire truck's drive from the station along every street that's due for hydrant checks.

It makes two tours, and prints the turn list of the shorter valid one.
- **Nearest-first** comes from the station's old C module, in legacy/. It always heads for the
  nearest unchecked street.
- **Balanced** joins the separate groups of streets, adds cheap connections until every junction can
  be left as often as it's entered, and drives the result as one loop. The C module's pathfinder
  still finds the joins, and the drives between inspections. It isn't always the shortest possible.

## Running it
Build it with `stet build`, which needs a C compiler. Keep main.foreign beside the program.

    $ tmp/main examples/village.csv --station Cuartel --truck-width 2.5
    Start at Cuartel.
     1.  230 m  INSPECT  Head east on Prat to Mercado
     2.  110 m  drive    Turn around onto Prat to Plaza
     3.   90 m  INSPECT  Turn left onto Los Aromos to Cancha
     4.   90 m  drive    Turn around onto Los Aromos to Plaza
     5.  140 m  INSPECT  Continue on Colón to Escuela
     6.  110 m  INSPECT  Turn right onto O'Higgins to Iglesia
     7.  230 m  drive    Turn around onto O'Higgins to Posta
     8.  200 m  INSPECT  Continue on Costanera to Muelle
     9.  200 m  drive    Turn around onto Costanera to Posta
    10.  140 m  drive    Turn right onto Lautaro to Cuartel
    Finish at Cuartel.

    Inspects 6 of 8 listed streets. Out of reach:
    Pasaje Sur, from Mercado to Caleta    too narrow for the truck
    Salida Norte, from Iglesia to Ruta 5  no legal way back to the station

    Tour             Total  Inspecting  Connecting  Repeated
    nearest-first  1,780 m       770 m     1,010 m     750 m
    balanced       1,540 m       770 m       770 m     510 m
    The turn list follows the balanced tour, which is 240 m shorter.

Connecting is all the driving that isn't inspecting. Repeated is the part of that along streets which
the truck has already driven.

It exits with 0 once it has a plan, even if some streets are out of reach, with 2 for bad input, with
1 if neither tour passes the checks, and with 101 if it crashes or can't write the report. A town of
7,000 streets takes about 4 seconds, and a grid of 70,000 about a minute and a half.

## Closing a street
`--closed STREET` keeps the truck off a street, say for the Sunday market or road works, and may be
given any number of times. **It closes the whole street, in both directions, and not single blocks
of it.** That's every row whose street name is the same as STREET or [nearly the
same](#slips-of-typing), so `--closed maipu` closes Maipú and Maipu, but not Maipú Sur.

Both tours, and any outings, are planned as if those rows weren't in the file. The truck may still
cross the street at a junction. If all of the station's streets are closed, it stays there. A closed
row that's listed still counts as listed, and is named among those out of reach, so that its
hydrants aren't forgotten.

    $ tmp/main examples/village.csv --station Cuartel --truck-width 2.5 --closed "los aromos"
    ...
    Inspects 5 of 8 listed streets. Out of reach:
    Los Aromos, from Plaza to Cancha      closed
    Pasaje Sur, from Mercado to Caleta    too narrow for the truck
    Salida Norte, from Iglesia to Ruta 5  no legal way back to the station
    ...

A STREET that matches no row is refused:

    hydrants: town.csv: --closed "Higgins" matches no street

## Splitting the drive into Sundays
`--minutes M` cuts the drive into *outings* from the station and back, which take at most M minutes
each. `--inspect-pace` and `--drive-pace` time the INSPECT and drive passes, in minutes per km, and
are 30 and 3 unless given. All three are whole numbers from 1 to 100,000. A pace needs `--minutes`,
and the inspect pace can't be below the drive pace. Printed times are rounded up.

    $ tmp/main examples/village.csv --station Cuartel --truck-width 2.5 --minutes 18
    Outing 1 of 2: 640 m, 11 min
    Start at Cuartel.
    1.  230 m  INSPECT  Head east on Prat to Mercado
    2.  110 m  drive    Turn around onto Prat to Plaza
    3.   90 m  INSPECT  Turn left onto Los Aromos to Cancha
    4.   90 m  drive    Turn around onto Los Aromos to Plaza
    5.  120 m  drive    Turn left onto Prat to Cuartel
    Finish at Cuartel.

    Outing 2 of 2: 1,140 m, 16 min
    ...

    Tour           Outings    Total  Inspecting  Connecting  Repeated
    nearest-first        2  2,060 m       770 m     1,290 m   1,010 m
    balanced             2  1,780 m       770 m     1,010 m     750 m
    The turn list follows the balanced tour, which is 280 m shorter.

A listed street that doesn't fit even in an outing of its own is named among those out of reach, as
`too far for one outing (needs 34 min)`. Both tours are planned without those. Each is then cut into
the fewest outings, with the least distance for that number, and the shorter of the two is chosen.
**The cuts are the best for each tour's order of inspections. Another order might need fewer
outings.**

The comparison is for all the outings together, so Repeated is the total, less one pass along each
street that any of them uses.

Splitting adds a second or two at most to a grid of 7,000 or 70,000 streets. Its time and memory
grow with all the passes of all the outings, so a one-way ring of 7,000 streets that has to be
driven once for each of them takes 13 seconds and 3 GB.

## The street file
It's a UTF-8 CSV file, with commas, semicolons, tabs or bars. Each row is one *street*, which means
the stretch between two junctions, so a long avenue has many rows. Include the streets that aren't
due, since the truck may need them. Enter each one once.

| Column | Holds |
|-|-|
| street | Its name |
| from, to | The names of the junctions at its ends |
| meters | Its length, as a whole number |
| one_way | yes if it may only be driven from `from` to `to`, or else no |
| max_width | The widest truck that may use it, in meters, or blank for any |
| inspect | yes if it's listed for hydrant checks, or else no |
| heading | N, NE, E, SE, S, SW, W or NW, going from `from` to `to`. It may be blank or left out, and then the turn list can't say left or right |

A street, from or to needs a letter or a digit, of any alphabet. So `Ñ` and `7` are names, but a
ditto mark or `-` is refused, as a blank is.

A width of 100 or more is refused, here or in `--truck-width`, since it's probably in centimeters.

### Notes and quote marks
Other columns are ignored, and what a properly quoted note says never changes the plan.

A quoted cell may have several lines. But two stray quote marks look just the same, and hide the
rows between them. So whenever a plan is printed, each row with a line break inside a cell gets a
warning on standard error, in the file's order, with the line where it starts. The report and the
exit code don't change.

    hydrants: town.csv: line 2: this row has a line break inside quotes, so check that it hides no street

If such a row has as many separators inside its cells as between them, or more, the file is refused:

    hydrants: town.csv: line 2: a quote mark here joins the next row to this one (if that's a note, put it on one line)

A lone CR inside quotes is a line break for both, but doesn't count when lines are numbered.

### Slips of typing
Two kinds of slip get a file refused.
- **A junction that's spelled in two ways,** which means two names that are nearly the same. Names
  that differ only in case or outer spaces, such as Plaza and PLAZA, are simply one junction. Every
  further spelling is reported in one run:

      hydrants: town.csv: lines 2 and 3 spell a junction in two ways: Peña and Pena

- **A street that's entered twice,** which means two rows with the same ends, and names that are the
  same or nearly the same, whatever their lengths. They're accepted as two streets if their headings
  show that they run in different directions, or they're one-way in opposite directions.

Two names are *nearly the same* if they're equal once you:
- ignore case, accents (ñ counts as n), invisible characters and spaces at either end
- count any run of inner white space as one space
- count these five marks as one: ' ’ ‘ ´ `

Nothing else is ignored. So other misspellings, and a block that's entered twice with different
headings, aren't noticed, and can still give a wrong plan.

### Limits
- Each dead end needs its own name. Two that are called "sin salida" are one junction.
- A corner needs the same name in every row, so "Prat / Colón" isn't "Colón / Prat".
- `--closed Maipú` leaves Av. Maipú open.
- A block that's entered from both ends with the same heading isn't noticed, nor is `22` typed for
  2.2.
- A heading of `no` means northwest.
- The order of the rows, and of a row's ends, can change the tour and the number of outings.

## What's proved
These hold for every run that prints a report. They don't say that a run gets that far, so a good
file could still be refused. Two more gaps apply throughout:
- The proofs are about the plan. That the turn list and the rest of the report describe it correctly
  is only tested.
- Which names are [nearly the same](#slips-of-typing) is only tested.

Below, a *legal* drive never goes the wrong way along a one-way street, or into one that's too narrow
or closed.

**The town is the one in the file** (src/file_rules.stet).
- Each row below the header that isn't empty becomes one street, with the name, ends, length,
  direction, width limit and listing that are written in it. Only a blank max_width means no limit.
- Each width limit, and the truck's width, is from 0.01 to 99.99 m.
- Streets meet exactly where their ends have the same name, apart from case and outer spaces.
- The station, the truck's width, the minutes and the paces are those on the command line.
- No two junctions have nearly the same name (src/spellings.stet).
- No two streets with the same or nearly the same name lead from one junction to the same next one,
  unless their headings there are both given and differ (src/lookalikes.stet).

Those last two are checked on every run, and each check is proved to find such a pair exactly when
there is one.

Stet's libraries say what a row, a cell, a number and the same name are. To them, two lines that
stray quote marks have joined are one row. Finding the separator and reading the headings are only
tested.

**A row that might hide another gets a warning** (src/sheets.stet and src/main.stet). No plan is
printed until there's been one for each row with an LF or a CR inside a cell. How the lines are
numbered, and what the warning says, are only tested.

**The truck is never sent along a closed street** (src/closures.stet and src/main.stet).
- Neither the chosen tour nor any of its outings goes along a street whose name is the same as a
  `--closed` one, or nearly the same.
- No other street is closed, and closing changes nothing else about any street.
- Each `--closed` name matches some row.
- Without `--closed`, no street is closed, and the town is planned for just as it was read.

**The chosen tour keeps the rules** (src/rules.stet). Nothing is proved about the C module or the
balanced planner. Instead, each tour is checked on every run, and the check is proved to accept
exactly the valid ones. So without `--minutes`, whatever the planners propose:
- The chosen tour is a legal drive from the station and back, with no gaps.
- It inspects a listed street exactly once, on its first pass, if any legal round trip goes along it.
  Each other listed street is marked as out of reach. The search for the junctions that the truck can
  reach is itself checked on every run.

**The shorter valid tour is chosen** (src/plans.stet). Each planner is asked once, about the town in
the file, and the two tours are compared just as they were proposed, by their true lengths. Without
`--minutes`, the shorter valid one is chosen, and the balanced one wins a tie. A shorter tour than
either may exist.

**The outings keep the rules** (src/outing_plans.stet). Nothing is proved about the cutting either. Each
cut tour is checked on every run, and that check too is proved to accept exactly the valid ones.
- Every outing is a legal drive from the station and back, and its exact time is at most
  `--minutes`.
- A listed street is inspected exactly once over all the outings if any legal round trip could
  inspect it alone in that time. Each other listed street is marked as out of reach, and no unlisted
  one is inspected. The search for the distances from the station and back is itself checked on
  every run.
- Both tours are planned as if the streets that are out of reach weren't listed, and each valid one
  is cut. Of the valid results, the shorter is chosen, even if it has more outings. A tie goes to the
  one with fewer outings, and then to the balanced one.

**The command prints the chosen plan's report,** once, and nothing else on standard output but its
help.

## What's only tested
Most of these are compared with plain models, on generated towns. Those range from six junctions to
grids with diagonals, loops, doubled streets, blank headings and lengths at the limit.
- That a good file is accepted, in any order of columns and with any of the four separators, that
  its headings are read, and what's said about a bad one.
- That a name with no letter or digit is refused.
- That a properly quoted note never changes the plan, and only gets a file refused if it looks like
  stray quotes. test/city.py puts a note of two lines on each of 7,000 streets.
- That the slips are reported in order, with the right names and lines, and that every further
  spelling is.
- That stray quote marks can't hide a row that has all its cells. They can hide one that's short.
- That each warning is given once, in order, and only for a row with a line break inside a cell.
- That both planners do come up with a valid tour, and that the connections balance each junction as
  cheaply as their directions allow. If the C module crashes, or misses a drive that the balanced
  planner needs, the command stops with no turn list.
- That the pathfinder's drives are the shortest, on grids of up to 1,600 junctions and a ring of
  132,000 streets, and that the old tour heads for the nearest unchecked street.
- That the C module and its glue stay within their memory and free it. test/memory.sh runs them
  under the address and undefined-behavior sanitizers. The rest of the program's memory use, and its
  speed, are only measured by hand.
- The turn list. A model driver reads it, and has to make exactly the tour's passes without
  guessing or seeing lengths, whichever tour wins. test/city.py follows the built program too,
  through up to 7,000 streets, with and without `--minutes`.
- That the outings keep each tour's order and directions, that their drives are the shortest, and
  that the cuts are the best. They're compared with every way to cut up to nine inspections.
- The names and reasons of the streets that are out of reach, the time that a far one needs, the
  outings' titles, and the comparison's figures.
- That with `--closed`, both tours and their outings are exactly those of the file without the
  closed rows. test/city.py compares the built program's reports too.
- Which times and paces are refused, and that a `--closed` refusal comes last and names the first
  STREET that matches no row.
- That the same file gives the same tour.
- The exit codes 0, 1 and 2.
