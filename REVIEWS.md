# Reviews

## 2027-01-08, at 7826b58
No new bug. The code is the same as in the review below, whose bug is still open.

### For the owner to decide
Each of these keeps to README.md and NOTES.md, but could hurt. I ran them all with
`--station Cuartel --truck-width 2.5`. Unless another is shown, the header is
`street,from,to,meters,one_way,max_width,inspect,heading`. All but the last exit with 0 and no
warning.
1. **Two dead ends with the same label are one junction.** Here the truck is told to drive up Pasaje
   Uno and "Continue on Pasaje Dos", through both dead ends, in a tour of 500 m. The real drive is
   1,000 m. Should README.md say that each dead end needs a name of its own?

       Prat,Cuartel,Plaza,400,no,,yes,E
       Pasaje Uno,Cuartel,sin salida,50,no,,yes,N
       Pasaje Dos,Plaza,sin salida,50,no,,yes,S

2. **A corner that's named in both orders is two junctions.** With
   `Prat,Cuartel,Prat / Colón,120,no,,yes,E` and `Colón,Colón / Prat,Escuela,140,no,,yes,N`, Colón
   isn't inspected, and is named as having "no legal way there".
3. **Sorting the rows can cost a Sunday.** With `--minutes 20`, these get 3 outings of 3,600 m in
   all. In the opposite order they get 2 outings of 2,800 m.

       Prat,Cuartel,Plaza,400,no,,yes,
       Colón,Plaza,Escuela,400,no,,yes,
       Lautaro,Plaza,Posta,200,no,,yes,

4. **Swapping a two-way row's ends can change the tour's length by 30%.** These get 650 m, and with
   Prat written from Plaza to Cuartel they get 500 m.

       Prat,Cuartel,Plaza,350,no,,yes,
       Colón,Cuartel,Plaza,150,yes,,no,
       Lautaro,Plaza,Cuartel,300,yes,,no,

5. **`no` as a heading means northwest,** even if it was meant as "none", like the `no` in the cells
   beside it. After `Prat,Cuartel,Plaza,120,no,,yes,E`, the row `Colón,Plaza,Escuela,140,no,,yes,no`
   gets "Turn sharp left onto Colón".
6. **Two stray quotes can hide a full row, if the line between them ends in a lone CR.** That takes
   a file with mixed line endings, since a lone CR is refused outside quotes. With `\r` as a CR, this
   gets "Inspects 1 of 1 listed street", and never names Colón:

       street,from,to,meters,one_way,max_width,inspect,notes
       Prat,Cuartel,Plaza,120,no,,yes,"\rColón,Plaza,Escuela,140,no,,yes,"

7. **A note that lists hydrants can be taken for stray quotes.** This legal file exits with 2, and
   says `line 2: a quote mark here joins the next row to this one`, with no hint that the commas
   matter. It comes from the rule in NOTES.md, so mending the bug below may not mend it.

       street,from,to,meters,one_way,max_width,inspect,notes
       Prat,Cuartel,Plaza,120,no,,yes,"Grifos 1, 2, 3, 4, 5, 6, 7, 8
       revisar"

### What I tried
- 3,000 small towns against the exact shortest tour. The chosen one was the shortest in 2,971, and
  case 4 was the worst of the rest. In 300 towns of up to 1,200 streets that can be driven with no
  connecting at all, the balanced tour had none.
- 1,500 small trees with their rows shuffled, and with more minutes. Shuffling changed the number of
  outings in 106. Five more minutes never added an outing for the same streets, and
  `--minutes 100000` always gave one outing as long as the plain tour.
- Grids of 70,000 streets took from 9 to 92 seconds, and `--minutes` added 2 at most to the one that
  I split. Ladders, strips, scattered listed streets and long rural spurs, of about 7,000 streets,
  each took under 3.
- 36,000 exports of the village with one-line notes, in all four separators, with shuffled columns,
  quoting, empty rows and byte order marks. Each got the village's report, or the right line for a
  planted bad cell, apart from 84 refusals. Those came only when I let a column's own name hold runs
  of separators and quotes, such as `n0,,,,,,,,,`.
- `--closed` with a comma, a dash, an empty name and Latin-1, control characters in names, 20,000
  misspelled junctions, UTF-16, and Excel's `sep=;` line, which is refused.
- Sixteen runs at once, a link on the PATH, closed standard streams, a slow writer and a slow reader,
  and a run that was paused or killed. Killing the C module's process gave 101 and no report.

## 2027-01-08, at d0f7b1b
One bug, in reading the file. I found none in the tours, the outings, the closures or the report.

### Bug: a note with two lines gets a good file refused
Run each file with `--station Cuartel --truck-width 2.5`. This one has semicolons and decimal commas,
as a Chilean spreadsheet saves them, and a phone number on a note's second line:

    street;from;to;meters;one_way;max_width;inspect;notes
    Prat;Cuartel;Plaza;120;no;;yes;"Llamar antes
    912345678"
    Colón;Plaza;Escuela;140;no;2,8;yes;
    Lautaro;Escuela;Posta;140;no;2,8;yes;

- **The right answer** is a tour of 800 m that inspects all three streets, which is what the same
  file gets with `fono 912345678` as its third line. It's legal CSV. README.md allows semicolons, and
  NOTES.md says that unknown columns are ignored and that a quoted cell may have several lines.
- **The program** prints no plan, and exits with 2. It asks for what the file already does:
  `an unquoted cell contains a quote, on line 2 (put the whole cell in quotes, and double any quote
  inside it)`.

These good files get the same refusal:
- The file above with a note that just ends in a line break, so that its third line is `"`.
- examples/village.csv with semicolons, decimal commas and a notes column, where the first street
  has the note above and the seventh has `Grifo roto, avisar`.
- A file with commas, which should get the same 800 m:

      street,from,to,meters,one_way,max_width,inspect,notes
      Prat,Cuartel,Plaza,120,no,,yes,"Llamar antes
      912345678"
      Colón,Plaza,Escuela,140,no,,yes,roto; avisar
      Lautaro,Escuela,Posta,140,no,,yes,sin tapa; avisar

- A file whose notes have words on every line. It should get 520 m, as it does without the commas:

      street;from;to;meters;one_way;max_width;inspect;notes
      Prat;Cuartel;Plaza;120;no;;yes;"Grifo roto, avisar
      Revisar, pintar"
      Colón;Plaza;Escuela;140;no;;yes;"Sin tapa, avisar
      Revisar, pintar"

Files with tabs or bars are refused in the same way.

### For the owner to decide
Each of these keeps to README.md and NOTES.md, but could hurt. I ran them all, and each exits with 0
and no warning.
1. **Should `--closed` warn of names that are close?** With rows named Maipú and Av. Maipú,
   `--closed maipu` still sends the truck along Av. Maipú. The same goes for a row whose name is a
   ditto mark, saved by a spreadsheet as `""""`, which becomes a street called `"`. The report doesn't
   say which unlisted rows were closed, so the slip is hard to see.
2. **Two stray quotes can still hide a listed street, if its row is also a cell short.** Here the
   report says "Inspects 1 of 1 listed street", and never names Colón. With an `N,` before `boca`,
   the file is refused.

       street,from,to,meters,one_way,max_width,inspect,heading,notes
       Prat,Cuartel,Plaza,120,no,,yes,E,"ver grifo
       Colón,Plaza,Escuela,140,no,,yes,boca de 4"

3. **A block that's entered from both ends with the same heading is two streets.** With
   `Pasaje,A,B,100,no,2.2,yes,N` and `Pasaje,B,A,100,no,,yes,N`, a truck of 2.5 m is sent along
   Pasaje, which the same report calls too narrow.
4. **Should an unlikely width be refused?** A max_width of `220`, meant as centimeters, lets any truck
   through. So does a file that's cut off just before its last max_width, if that's the last column.
5. **Should fewer Sundays beat fewer meters?** Take four listed two-way streets: A to B 200 m, D to B
   500 m, B to D 200 m and A to C 400 m. From A, `--minutes 25` chooses 3 outings of 2,300 m in all,
   over 2 outings of 2,700 m.
6. **Nº 1 and N° 1 are two junctions,** though the two signs look alike. A street beyond them is
   named as having "no legal way there".
7. **Should a repeated option be refused?** `--truck-width 2.5 --truck-width 2` plans for 2 m, and
   the report doesn't say which width it's for.

### What I tried
- 12,000 random towns through the built program, against a model of my own, with loops, doubled
  streets, blank headings, lengths at the limit, `--closed` and `--minutes`. It followed each turn
  list, and checked the inspections, times, cuts, reasons and figures. All agreed.
- About 7,000 streets as grids, a line, trees, a star and one-way rings. None took over 6 seconds.
- Thousands of files with notes, in all four separators. Also byte order marks, CR and CRLF, Latin-1,
  invisible characters, and files that were empty, cut short or pasted in twice.
- A file through a link and a pipe, the report as input, a full disk, and odd or repeated options.
