# Reviews

## 2027-01-08, at a5d7054
Two bugs, both in reading the tickets' file. Each needs an unusual file, but gives wrong figures with
exit 0 and no warning. Every case below uses example/layout.json.

### Bug 1: an invisible mark in an id counts a ticket and its cost twice
A spreadsheet's "CSV UTF-8" starts with a byte-order mark. Save April's rows that way, without their
header as README.md asks, and add that file to March's:

    printf '\357\273\277id,reported,tower,floor,flat,problem,repaired,cost\r\n' > march.csv
    printf 'R1,2026-03-28,Tower 1,3,A,kitchen ceiling,,2400\r\n' >> march.csv
    printf '\357\273\277R1,2026-03-28,Tower 1,3,A,kitchen ceiling,2026-04-03,2400\r\n' > april.csv
    cat march.csv april.csv > tickets.csv

- **Right:** 1 ticket, HK$2,400.00 and 1 merged row, or else a refusal that names line 3. A ticket and
  its cost count once (NOTES.md, rule 14), and both ids read R1 on the screen.
- **Seen:** `Total  2  4,800.00`, and no line about merging. A zero-width space (U+200B) after an id
  also makes a second ticket.

### Bug 2: stray quotes hide a row whose date and flat are both right
Both remarks are a ditto mark, and the open ticket's row was typed without its two blank last cells:

    id,reported,tower,floor,flat,problem,remark,repaired,cost
    R1,2026-03-01,Tower 1,3,A,bathroom ceiling,"
    R2,2026-03-02,Tower 1,5,A,bathroom ceiling,",2026-03-05,9000

- **Right:** a refusal, as for either mistake alone. No ticket is dropped in silence, and the one
  exception is a row whose date and flat are both wrong (NOTES.md, rule 6, and README.md).
- **Seen:** `Total  1  9,000.00`. R2 is gone, and so is the hot spot on S1. R2's HK$9,000 is put on R1,
  on 3/F. With `"urgent` and `pipe 4"` as the remarks, R2 is lost too.
- The owner has said not to sharpen the check for stray quotes, but was told of the narrower exception.
  So the owner may prefer to widen rule 6 and README.md's warning.

### For the owner to decide
These are gaps that README.md or NOTES.md names, or that follow from them. Each was tried.
1. **A corrected bill or repair date refuses the file,** though TICKET.md says that the last one given
   wins. R1 with cost 0 in March and 2400 in April exits with 1, so if an export writes 0 for an open
   ticket, each one that's carried over and billed has to be mended by hand. This is the open question
   in NOTES.md. A row that differs in both cells is listed for `repaired` alone.
2. **A failed work on a wall can look as if it held.** Tower 2's wall South is mended on 2026-05-01, and
   1/F A and 2/F A report a damp wall on 06-01 and 06-02. The tie goes to stack K1, so the hot spot is
   `open`, and the work has `-` under "Came back". Yet the report says that the tickets fit South just
   as well. Should the work say so too, for the claim against the contractor?
3. **A cost that's split at its comma is misread in the works' file too.** An unquoted 96,000 is
   HK$96.00 in a row that lacks its last, ignored cell. README.md gives that warning under the tickets.
4. **A file that's cut short inside its last cost is accepted.** 2400 cut to 24 is HK$24.00. Only the
   missing line ending could show it, and a good file may lack that too.

The owner has already accepted these, and each still does as described: stray quotes hide a row with a
wrong date and flat, a ticket's 1,200.50 reads as HK$1, a ticket dated 2062 makes a live hot spot
`quiet`, a work finished in 2062 makes one `repaired`, and an unfinished work from 2016 keeps one
`ordered`.

### What else was tried, with no fault found
- 4,000 drawn estates against a new, separate model, with Chinese names, shuffled and repeated rows,
  works, periods and every option. The hot spots, their ranks and other fits, the statuses, the action
  list, what came back, the repeats, rates, totals, merged rows and diagrams all agreed.
- Odd costs and dates, the largest cost, and options at their limits.
- A byte-order mark at the start of each file, CR and CR LF, Big5, empty files, a header pasted in
  again, repeated JSON keys, a 3 MB remark, and ditto marks in other columns.
- A linked file, a pipe, the report as its own input, the tickets as the works, and a full disk.
- 200,000 tickets: 3 s on 100 towers with 10,000 works, and at worst 16 s, on one tower of 1,632 flats.

## 2027-01-08, a second review, at dcd3837
Two new bugs, and a new way into each of the two above, which aren't fixed yet. All four need unusual
input, and exit with 0 and no warning. Every case uses example/layout.json. The numbers go on from above.

### Bug 3: calling again about the same problem breaks a tie between a stack and a wall

    id,reported,tower,floor,flat,problem,repaired,cost
    R1,2026-03-01,Tower 1,9,D,kitchen ceiling,,
    R2,2026-03-01,Tower 1,8,D,kitchen ceiling,,
    R3,2026-03-01,Tower 1,7,A,damp wall,,
    R4,2026-03-20,Tower 1,7,A,window seepage,,
    R5,2026-03-20,Tower 1,6,B,damp wall,,9000
    R6,2026-03-20,Tower 1,5,B,kitchen ceiling,,

Stack K1 gets R1 to R3. Stack K2 and wall North then tie for R5, and it rightly goes to K2. Now 7/F A
calls again about R3's damp wall:

    R7,2026-04-01,Tower 1,7,A,damp wall,,

- **Right:** #2 stays K2, with R5 and R6. How often a flat calls about one problem never breaks a tie
  (NOTES.md, rule 10). NOTES.md lets a later call link a *different* complaint into a group, but R7 adds
  no flat and no complaint to any group.
- **Seen:** #2 is wall North, with R4, R5, R7 and the HK$9,000. K2's hot spot is gone, and a work on K2
  that was finished on 2026-02-10 goes from `#2` to `-` under "Came back". A third such call, on
  2026-03-15, turns it all back to K2.
- If the owner takes a call after more than `--days` for a new complaint, rule 10 needs that exception.

### Bug 4: an invisible mark in a work's id counts the work twice
This is bug 1, but in the works' file. Run it with example/tickets.csv:

    printf 'id,ordered,tower,name,from,to,finished,cost\n' > works.csv
    printf 'W1,2026-03-23,Tower 1,S1,2,5,2026-03-30,18000\n' >> works.csv
    printf '\357\273\277W1,2026-03-23,Tower 1,S1,2,5,2026-03-30,18000\n' >> works.csv

- **Right:** a refusal that names line 3, since a repeated id in the works' file is refused (TICKET.md).
- **Seen:** "These works cost HK$36,000.00". A zero-width space after the id does the same.

### Bug 5: stray quotes hide a right row beside a remark of two lines
This is like bug 2, but no row lacks a cell. R1's remark isn't closed, and R2's has an inch mark:

    id,reported,tower,floor,flat,problem,remark,repaired,cost
    R1,2026-03-01,Tower 1,3,A,bathroom ceiling,"urgent
    call first,2026-03-04,500
    R2,2026-03-02,Tower 1,5,A,bathroom ceiling,pipe 4",2026-03-05,9000

- **Right:** a refusal, as for either mistake alone. R2's date and flat are both right (rule 6).
- **Seen:** `Total  1  9,000.00`, for 2 tickets and HK$9,500. R2 and the hot spot on S1 are gone. It
  happens with `remark` as any of the third to seventh columns, and if the two lines are R2's.
- As with bug 2, the owner may prefer to widen rule 6's exception. It would have to cover this too.

### Bug 6: a lone row that's added to a header with no line ending is dropped

    printf 'id,reported,tower,floor,flat,problem,repaired,cost,remark' > tickets.csv
    printf 'R1,2026-03-01,Tower 1,3,A,bathroom ceiling,,100,x\n' >> tickets.csv

- **Right:** a refusal, since no ticket is dropped in silence (rule 6).
- **Seen:** "There are no tickets to report on." An estate's first work is lost in the same way. It's
  minor: it takes an ignored last column and just one row, and the report does say that it found none.

### For the owner to decide
Each was tried, and follows the rules as they're written.
1. **A stack reads `repaired` though both of its flats have called since the work.** Tower 1's 3/F A and
   5/F A report a bathroom ceiling on 2026-03-01 and 03-02, and S1 is mended on 04-10. They call again on
   04-12 and 05-13, 31 days apart. The action list has `repaired`, 0 flats waiting and last call
   2026-03-02, and the work has `-` under "Came back". Should later calls outside a hot spot show there?
2. **A failed work also has `-` if one of its two new calls is left out.** Either `--from` falls between
   them, or one goes to a larger hot spot on another stack. To see the second, take R1 to R4 of bug 3, with
   a work on North that was finished on 2026-02-10.
3. **Floors that are listed from the top down can blame the wrong pipe.** Reverse Tower 2's `floors`, and
   the layout is accepted. Kitchen ceilings in 1/F A and 2/F A then go to K2, which starts at 5/F.
4. **A `--to` in the future makes a live hot spot `quiet`,** as with `--to 2026-12-31` for calls in March.
5. **If `--works` is given twice, the first file is ignored** with no warning.

### What else was tried, with no fault found
- 1,318 damaged layouts, with each field and item in turn removed, blank, null or of the wrong type, and
  each list reversed or given a repeat. Also no towers, no stacks and deep nesting. None panicked.
- 3,528 files, with each pair of 14 kinds of remark in each column. Every well-formed one was counted in
  full, and only bug 5's lost a row.
- Chinese and Big5 file names, pipes for all three files, a folder, empty options, and a closed output.
- 200,000 bad rows were all listed, even into a slow pipe.
- 200,000 rows on one stack, in one flat or with one id, 1,000 works on that stack, and 100,000 works
  with stray quotes. The slowest took 3.3 s.
