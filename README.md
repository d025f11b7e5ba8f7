# The Hydrant Inspection Drive
Volunteers at a Chilean fire station spend their Sundays checking hydrants and truck access. This
command plans their drive. They give it a spreadsheet of the town's streets, and it prints a turn
list that leaves the station, goes along every street that's due for a check, and comes back. The
drive obeys one-way signs, and keeps out of streets that are too narrow for the truck.

It plans two tours, and prints the one with the shorter total. If they're equally long, it prints
the balanced one.
- The **nearest-first** tour comes from the station's old C module, in legacy/. It always heads for
  the nearest unchecked street.
- The **balanced** tour joins the separate groups of streets, adds cheap connections until every
  junction can be left as often as it's entered, and drives the result as one loop. It uses the C
  module to find the drives between streets. It isn't always the shortest possible.

## Running it
Run `stet build`, which needs a C compiler, and writes the program to tmp/main. If you move the
program, keep main.foreign beside it.

The example town is examples/village.csv, and these are its first rows. The third street, Colón,
runs north for 140 m from Plaza to Escuela, is one-way, has no width limit and is due for a check.
[The street file](#the-street-file) explains each column.

    street,from,to,meters,one_way,max_width,inspect,heading
    Prat,Cuartel,Plaza,120,no,,yes,E
    Prat,Plaza,Mercado,110,no,,yes,E
    Colón,Plaza,Escuela,140,yes,,yes,N
    Baquedano,Iglesia,Mercado,140,yes,,no,S

Give the program that file, the junction where the station is, and the truck's width in meters.

    $ tmp/main examples/village.csv --station Cuartel --truck-width 2.5
    Start at Cuartel.
     1.  230 m  INSPECT  Head east on Prat to Mercado
     2.  110 m  drive    Turn around onto Prat to Plaza
     3.   90 m  INSPECT  Turn left onto Los Aromos to Cancha
     4.   90 m  drive    Turn around onto Los Aromos to Plaza
     5.  140 m  INSPECT  Continue on Colón to Escuela
     6.  110 m  INSPECT  Turn right onto O'Higgins to Iglesia
     7.  230 m  drive    Turn around onto O'Higgins to Posta
     8.  200 m  INSPECT  Continue on Costanera to Muelle
     9.  200 m  drive    Turn around onto Costanera to Posta
    10.  140 m  drive    Turn right onto Lautaro to Cuartel
    Finish at Cuartel.

    Inspects 6 of 8 listed streets. Out of reach:
    Pasaje Sur, from Mercado to Caleta    too narrow for the truck
    Salida Norte, from Iglesia to Ruta 5  no legal way back to the station

    Tour             Total  Inspecting  Connecting  Repeated
    nearest-first  1,780 m       770 m     1,010 m     750 m
    balanced       1,540 m       770 m       770 m     510 m
    The turn list follows the balanced tour, which is 240 m shorter.

The volunteers check hydrants on the lines that say INSPECT, and just drive on the others. A *listed*
street is one that's due for a check. In the table, Connecting is all the driving that isn't
inspecting, and Repeated is the part of that along streets which the truck has already driven.

The program exits with 0 once it has a plan, even if some streets are out of reach. It exits with 2
for bad input, with 1 if neither tour passes its checks, and with 101 if it crashes or can't write
the report. A town of 7,000 streets takes about 4 seconds, and a grid of 70,000 about a minute and a
half.

## Closing a street
`--closed STREET` keeps the truck off a street, say for the Sunday market or road works, and may be
given any number of times. **It closes the whole street, in both directions, and not single blocks
of it.** That's every row whose street name is the same as STREET or [nearly the
same](#slips-of-typing), so `--closed maipu` closes Maipú and Maipu, but not Maipú Sur.

Both tours, and any outings, are planned as if those rows weren't in the file. The truck may still
cross the street at a junction. If all of the station's streets are closed, it stays there. A closed
row that's listed still counts as listed, and is named among those out of reach, so that its
hydrants aren't forgotten.

    $ tmp/main examples/village.csv --station Cuartel --truck-width 2.5 --closed "los aromos"
    ...
    Inspects 5 of 8 listed streets. Out of reach:
    Los Aromos, from Plaza to Cancha      closed
    Pasaje Sur, from Mercado to Caleta    too narrow for the truck
    Salida Norte, from Iglesia to Ruta 5  no legal way back to the station
    ...

A STREET that matches no row is refused:

    hydrants: town.csv: --closed "Higgins" matches no street

## Cutting the drive into outings
`--minutes M` cuts the drive into *outings* from the station and back, which take at most M minutes
each. `--inspect-pace` and `--drive-pace` time the INSPECT and drive passes, in minutes per km, and
are 30 and 3 unless given. All three are whole numbers from 1 to 100,000. A pace needs `--minutes`,
and the inspect pace can't be below the drive pace. Printed times are rounded up.

    $ tmp/main examples/village.csv --station Cuartel --truck-width 2.5 --minutes 18
    Outing 1 of 2: 640 m, 11 min
    Start at Cuartel.
    1.  230 m  INSPECT  Head east on Prat to Mercado
    2.  110 m  drive    Turn around onto Prat to Plaza
    3.   90 m  INSPECT  Turn left onto Los Aromos to Cancha
    4.   90 m  drive    Turn around onto Los Aromos to Plaza
    5.  120 m  drive    Turn left onto Prat to Cuartel
    Finish at Cuartel.

    Outing 2 of 2: 1,140 m, 16 min
    ...

    Tour           Outings    Total  Inspecting  Connecting  Repeated
    nearest-first        2  2,060 m       770 m     1,290 m   1,010 m
    balanced             2  1,780 m       770 m     1,010 m     750 m
    The turn list follows the balanced tour, which is 280 m shorter.

A listed street that doesn't fit even in an outing of its own is named among those out of reach, as
`too far for one outing (needs 34 min)`. Both tours are planned as if those weren't listed. Each is
then cut into the fewest outings, with the least distance for that number. The shorter of the two is
chosen, even if it has more outings. A tie goes to fewer outings, and then to the balanced tour.
**The cuts are the best for each tour's order of inspections. Another order might need fewer
outings.**

The comparison is for all the outings together, so Repeated is the total, less one pass along each
street that any of them uses.

Cutting adds a second or two at most to a grid of 7,000 or 70,000 streets. Its time and memory
grow with all the passes of all the outings, so a one-way ring of 7,000 streets that has to be
driven once for each of them takes 13 seconds and 3 GB.

## The street file
The street file is UTF-8 CSV, with commas, semicolons, tabs or bars, and its columns may be in any
order. Each row is one *street*, which means the stretch between two junctions, so a long avenue has
many rows. Include the streets that aren't due, since the truck may need them. Enter each one once.

| Column | Holds |
|-|-|
| street | Its name |
| from, to | The names of the junctions at its ends |
| meters | Its length, as a whole number |
| one_way | yes if it may only be driven from `from` to `to`, or else no |
| max_width | The widest truck that may use it, in meters, or blank for any |
| inspect | yes if it's listed for hydrant checks, or else no |
| heading | N, NE, E, SE, S, SW, W or NW, going from `from` to `to`. It may be blank or left out, and then the turn list can't say left or right |

A street, from or to needs a letter or a digit, of any alphabet. So `Ñ` and `7` are names, but a
ditto mark or `-` is refused, as a blank is.

A width of 100 or more is refused, here or in `--truck-width`, since it's probably in centimeters.

### Notes and quote marks
Other columns are ignored, and what a properly quoted note says never changes the plan.

A quoted cell may have several lines. But two stray quote marks look just the same, and hide the
rows between them. So whenever a plan is printed, each row with a line break inside a cell gets a
warning on standard error, in the file's order, with the line where it starts. The report and the
exit code don't change.

    hydrants: town.csv: line 2: this row has a line break inside quotes, so check that it hides no street

If such a row has as many separators inside its cells as between them, or more, the file is refused:

    hydrants: town.csv: line 2: a quote mark here joins the next row to this one (if that's a note, put it on one line)

A lone CR inside quotes is a line break for both, but doesn't count when lines are numbered.

### Slips of typing
Two kinds of slip get a file refused.
- **A junction that's spelled in two ways,** which means two names that are nearly the same. Names
  that differ only in case or outer spaces, such as Plaza and PLAZA, are simply one junction. Every
  further spelling is reported in one run:

      hydrants: town.csv: lines 2 and 3 spell a junction in two ways: Peña and Pena

- **A street that's entered twice,** which means two rows with the same ends, and names that are the
  same or nearly the same, whatever their lengths. They're accepted as two streets if their headings
  show that they run in different directions, or they're one-way in opposite directions.

Two names are *nearly the same* if they're equal once you:
- ignore case, accents (ñ counts as n), invisible characters and spaces at either end
- count any run of inner white space as one space
- count these five marks as one: ' ’ ‘ ´ `

Nothing else is ignored. So other misspellings, and a block that's entered twice with different
headings, aren't noticed, and can still give a wrong plan.

### Limits
- Each dead end needs its own name. Two that are called "sin salida" are one junction.
- A corner needs the same name in every row, so "Prat / Colón" isn't "Colón / Prat".
- `--closed Maipú` leaves Av. Maipú open.
- A block that's entered from both ends with the same heading isn't noticed, nor is `22` typed for
  2.2.
- A heading of `no` means northwest.
- The order of the rows, and of a row's ends, can change the tour and the number of outings.

## What's proved
These hold whenever the program prints a report. A *legal* drive has no gaps, and never goes the
wrong way along a one-way street, or into one that's too narrow or closed.
- **The plan is for the town that you described.** Each row's name, ends, length, direction, width
  limit and listing are used as written, and so are your options. Streets meet just where their ends
  have the same name, and every width is from 0.01 to 99.99 m.
- **The file has neither of the two [slips of typing](#slips-of-typing),** and each row with a line
  break inside a cell has had a warning.
- **`--closed` closes the streets that you name, and no others.** Each name matches some row.
- **The tour, or each outing, is a legal drive from the station and back.** No outing takes longer
  than `--minutes`.
- **A listed street is inspected exactly once** if any legal round trip could inspect it, in time if
  there's a limit. Every other listed street is marked as out of reach. Without `--minutes`, a
  street is inspected on the truck's first pass along it. No unlisted street is inspected.
- **The shorter valid tour is chosen,** with ties settled as above. A tour that's shorter than both
  may exist.
- **The chosen plan's report is printed once,** and nothing else but the help can go to standard
  output.

Nothing is proved about the C module, the balanced planner, the cutting into outings, or the search
for drives from the station and back. Their answers are checked on every run, as the file is for
slips, and it's those checks that are proved. So the proofs don't promise you a plan. A good file
could still be refused, and if the C module crashes or misses a drive that the balanced planner
needs, the command stops with no turn list.

The proofs also trust Stet's libraries to say what a row, a cell, a number and the same name are. To
them, two lines that stray quote marks have joined are one row.

## What's only tested
Most of these are compared with slow, plain models, on generated towns.
- **The report describes the plan correctly.** That covers the turn list, the figures and times, and
  the names and reasons of the streets that are out of reach. A simulated driver has to follow the
  turn list without guessing, in towns of up to 7,000 streets.
- **A good file is accepted,** its separator is found, its headings are read, and a properly quoted
  note doesn't change its plan.
- **Bad input is refused,** such as a name with no letter or digit, or a bad time or pace. The
  wording, line numbers and order of the refusals and warnings are only tested too, as are the exit
  codes 0, 1 and 2, and that no warning is needless or given twice.
- **Names count as nearly the same just as described above.** The proofs about slips and closed
  streets rely on that.
- **Stray quote marks that hide a whole row get the file refused.** They can still hide a row that's
  short of cells, with only a warning.
- **Both planners come up with a valid tour,** and the same file always gives the same one. With
  `--closed`, the tours are exactly those of the file without the closed rows.
- **The planners keep to their own rules.** The nearest-first tour heads for the nearest unchecked
  street, and the balanced tour's connections are the cheapest for the directions that it chose. The
  C module's drives are the shortest, which is tried on grids of up to 1,600 junctions.
- **The outings keep the tour's order and directions, take the shortest drives, and are cut in the
  best way.** They're compared with every way to cut up to nine inspections.
- **The C code stays within its memory, and frees it.** The rest of the program's memory use, and
  its speed, are only measured by hand.

## For programmers
Read NOTES.md for the rules that have to hold. To check a change, run `stet prove --thorough` and
then `stet test --thorough --scripts`. src/main.stet runs these steps in order.

| To | Start in src/ at | The terms of its claims are in |
|-|-|-|
| Read the file | street_file.stet | file_rules.stet |
| Close streets | closures.stet | the same file |
| Plan both tours and choose one | plans.stet | rules.stet and tours.stet |
| Do that with `--minutes` | outing_plans.stet | rules.stet and cut_tours.stet |
| Write the report | report.stet | It has no claims |

A module's tests are beside it. Those of the whole command are in src/main.tests and src/command/,
and the scripts in test/ run the built program and the C code.
