# Reviews

## 2027-01-08, at a5d7054
Two bugs, both in reading the tickets' file. Each needs an unusual file, but gives wrong figures with
exit 0 and no warning. Every case below uses example/layout.json.

### Bug 1: an invisible mark in an id counts a ticket and its cost twice
A spreadsheet's "CSV UTF-8" starts with a byte-order mark. Save April's rows that way, without their
header as README.md asks, and add that file to March's:

    printf '\357\273\277id,reported,tower,floor,flat,problem,repaired,cost\r\n' > march.csv
    printf 'R1,2026-03-28,Tower 1,3,A,kitchen ceiling,,2400\r\n' >> march.csv
    printf '\357\273\277R1,2026-03-28,Tower 1,3,A,kitchen ceiling,2026-04-03,2400\r\n' > april.csv
    cat march.csv april.csv > tickets.csv

- **Right:** 1 ticket, HK$2,400.00 and 1 merged row, or else a refusal that names line 3. A ticket and
  its cost count once (NOTES.md, rule 14), and both ids read R1 on the screen.
- **Seen:** `Total  2  4,800.00`, and no line about merging. A zero-width space (U+200B) after an id
  also makes a second ticket.

### Bug 2: stray quotes hide a row whose date and flat are both right
Both remarks are a ditto mark, and the open ticket's row was typed without its two blank last cells:

    id,reported,tower,floor,flat,problem,remark,repaired,cost
    R1,2026-03-01,Tower 1,3,A,bathroom ceiling,"
    R2,2026-03-02,Tower 1,5,A,bathroom ceiling,",2026-03-05,9000

- **Right:** a refusal, as for either mistake alone. No ticket is dropped in silence, and the one
  exception is a row whose date and flat are both wrong (NOTES.md, rule 6, and README.md).
- **Seen:** `Total  1  9,000.00`. R2 is gone, and so is the hot spot on S1. R2's HK$9,000 is put on R1,
  on 3/F. With `"urgent` and `pipe 4"` as the remarks, R2 is lost too.
- The owner has said not to sharpen the check for stray quotes, but was told of the narrower exception.
  So the owner may prefer to widen rule 6 and README.md's warning.

### For the owner to decide
These are gaps that README.md or NOTES.md names, or that follow from them. Each was tried.
1. **A corrected bill or repair date refuses the file,** though TICKET.md says that the last one given
   wins. R1 with cost 0 in March and 2400 in April exits with 1, so if an export writes 0 for an open
   ticket, each one that's carried over and billed has to be mended by hand. This is the open question
   in NOTES.md. A row that differs in both cells is listed for `repaired` alone.
2. **A failed work on a wall can look as if it held.** Tower 2's wall South is mended on 2026-05-01, and
   1/F A and 2/F A report a damp wall on 06-01 and 06-02. The tie goes to stack K1, so the hot spot is
   `open`, and the work has `-` under "Came back". Yet the report says that the tickets fit South just
   as well. Should the work say so too, for the claim against the contractor?
3. **A cost that's split at its comma is misread in the works' file too.** An unquoted 96,000 is
   HK$96.00 in a row that lacks its last, ignored cell. README.md gives that warning under the tickets.
4. **A file that's cut short inside its last cost is accepted.** 2400 cut to 24 is HK$24.00. Only the
   missing line ending could show it, and a good file may lack that too.

The owner has already accepted these, and each still does as described: stray quotes hide a row with a
wrong date and flat, a ticket's 1,200.50 reads as HK$1, a ticket dated 2062 makes a live hot spot
`quiet`, a work finished in 2062 makes one `repaired`, and an unfinished work from 2016 keeps one
`ordered`.

### What else was tried, with no fault found
- 4,000 drawn estates against a new, separate model, with Chinese names, shuffled and repeated rows,
  works, periods and every option. The hot spots, their ranks and other fits, the statuses, the action
  list, what came back, the repeats, rates, totals, merged rows and diagrams all agreed.
- Odd costs and dates, the largest cost, and options at their limits.
- A byte-order mark at the start of each file, CR and CR LF, Big5, empty files, a header pasted in
  again, repeated JSON keys, a 3 MB remark, and ditto marks in other columns.
- A linked file, a pipe, the report as its own input, the tickets as the works, and a full disk.
- 200,000 tickets: 3 s on 100 towers with 10,000 works, and at worst 16 s, on one tower of 1,632 flats.
