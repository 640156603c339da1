# Reviews

## 2027-01-07, of 5824e1e

### Bug: a second orders file is skipped without a word, with exit 0
It takes a stock program that ignores arguments that it doesn't need, as this script does. The bare
stand-in refuses them, so with that the run can't sign on, and exits with 3. Build both programs as
README.md says, and start with no tmp/depot.

    cp -r demo tmp/depot
    printf '#!/bin/sh\nexec tmp/stockroom tmp/depot\n' > tmp/stock; chmod +x tmp/stock
    printf 'order,customer,product,units\nA1,C100,RICE,1\n' > tmp/van1.csv
    printf 'order,customer,product,units\nB1,C100,RICE,2\n' > tmp/van2.csv
    tmp/keyonce key tmp/van*.csv --journal tmp/depot/journal --operator robot --run tmp/stock

- **The right answer** is to refuse the command with exit 2, or to key both files. No order may be
  forgotten (rule 5), and exit 0 means that every unit was supplied or shorted. `--help` does show
  `ORDERS [ARGS...]`, but README.md gives the stock program what follows `--`, and there's none here.
- **What it did.** It keyed and listed A1, gave no warning, and exited with 0. B1 is in neither the
  stock program nor the journal, and `report --open` lists nothing. Running it again is no different.
- `settle` loses numbers in the same way. With the ticket's F1, both `settle F1 --from 1001 1003` and
  `settle F1 1001,1003` exit with 0, settled from 1001 alone. The 5 RICE that went out in 1003 are
  listed as shorted.

### For the owner to decide
I saw each of these, and don't count them as bugs. README.md or NOTES.md names all but those that
are marked *new*. "F3 by hand" means: key the demo, set up C999, key and release 8 RICE as 1003 with
the reference PHONED, and run `settle F3 --from 1003`.

**The customer gets the goods twice**
1. F3 by hand, and then `reopen F3`, `retry F3` and `key`. Another 8 go out, as 1004, with no
   warning, though the journal has the record of 1003. This is the open question in NOTES.md.
2. F3 by hand, and then the journal is cut to 100 bytes. *New:* README.md's advice for a damaged end
   doesn't save it. Repeating the `settle` is refused, since F3 "isn't in the journal", and running
   the file again, as the warning says, sends another 8. So does moving the journal aside, but for
   that NOTES.md says to take closed orders out of the files.
3. An order is handed over and sent by hand under another reference, and then the journal loses its
   last 3 bytes. The `key` that warns of that also releases the order, so there's no chance to repeat
   the hand-over first. *New:* if just the last whole line is lost, there's no warning at all.
4. Two runs at once of the same 50 orders, with different journals, and one by way of the script
   above, left 76 released orders.
5. A clerk retags and fills an order whose number never reached the journal. It's entered again,
   with the warning, and exit 0.

**The listing is wrong, or goods aren't sent**

6. Key the demo, cancel 1002, and run `settle F2`. It reads 1002 as canceled, and still lists 18 OIL
   as supplied, with exit 0 and no warning.
7. The stock program is put back to before 1001, and gives that number to a later order. The lost
   order is still listed as supplied. *New:* the later one can't be settled from its own number,
   which "belongs to" the lost one, though it has the later one's tag.
8. `settle F2` from an order with 8 TEA and 36 BEANS lists the BEANS as 4 shorted and none supplied,
   with no warning. It also takes any unrelated order for that customer.
9. `write-off F1` lists 30 BEANS as shorted, though its own 1001 was released with 24.
10. *New:* `settle F1 --from 1001 --from 1003` uses only 1003, and exits with 0. Many programs let
    the last option win, but here that's the very slip in the ticket: 24 BEANS sent, and 30 shorted.
11. The demo's file, cut after its first row, releases F1 with no RICE. The whole file is then refused.

### What else I tried, and found right
- **Random runs.** 793 histories on the built programs, with cuts, signals, timeouts of a few ms, a
  clerk's edits and all five of the clerk's commands, checked against the depot's records. Nothing
  went in twice, the units agreed, and no clerk's command changed another order or the depot. I
  didn't cut the power to a real disk.
- **Files.** A byte-order mark, CR LF, a lone CR, stray quotes, repeated columns and headings, ragged
  rows, odd numbers, pipes, and the listing as input.
- **Screens.** Codes and references that look like keys or prompts, wide characters, orders of several
  pages, and stock programs that print or page for ever.
- **The journal,** missing, behind a link, and replaced or emptied during a run. Closed and full output.
- **Size.** Journaling and listing 200,000 orders, or one of 20,000 rows, takes under a second. Keying
  500 takes 2 s.
