# Reviews

## 2027-01-07, of 5824e1e

### Bug: a second orders file is skipped without a word, with exit 0
It takes a stock program that ignores arguments that it doesn't need, as this script does. The bare
stand-in refuses them, so with that the run can't sign on, and exits with 3. Build both programs as
README.md says, and start with no tmp/depot.

    cp -r demo tmp/depot
    printf '#!/bin/sh\nexec tmp/stockroom tmp/depot\n' > tmp/stock; chmod +x tmp/stock
    printf 'order,customer,product,units\nA1,C100,RICE,1\n' > tmp/van1.csv
    printf 'order,customer,product,units\nB1,C100,RICE,2\n' > tmp/van2.csv
    tmp/keyonce key tmp/van*.csv --journal tmp/depot/journal --operator robot --run tmp/stock

- **The right answer** is to refuse the command with exit 2, or to key both files. No order may be
  forgotten (rule 5), and exit 0 means that every unit was supplied or shorted. `--help` does show
  `ORDERS [ARGS...]`, but README.md gives the stock program what follows `--`, and there's none here.
- **What it did.** It keyed and listed A1, gave no warning, and exited with 0. B1 is in neither the
  stock program nor the journal, and `report --open` lists nothing. Running it again is no different.
- `settle` loses numbers in the same way. With the ticket's F1, both `settle F1 --from 1001 1003` and
  `settle F1 1001,1003` exit with 0, settled from 1001 alone. The 5 RICE that went out in 1003 are
  listed as shorted.

### For the owner to decide
I saw each of these, and don't count them as bugs. README.md or NOTES.md names all but those that
are marked *new*. "F3 by hand" means: key the demo, set up C999, key and release 8 RICE as 1003 with
the reference PHONED, and run `settle F3 --from 1003`.

**The customer gets the goods twice**
1. F3 by hand, and then `reopen F3`, `retry F3` and `key`. Another 8 go out, as 1004, with no
   warning, though the journal has the record of 1003. This is the open question in NOTES.md.
2. F3 by hand, and then the journal is cut to 100 bytes. *New:* README.md's advice for a damaged end
   doesn't save it. Repeating the `settle` is refused, since F3 "isn't in the journal", and running
   the file again, as the warning says, sends another 8. So does moving the journal aside, but for
   that NOTES.md says to take closed orders out of the files.
3. An order is handed over and sent by hand under another reference, and then the journal loses its
   last 3 bytes. The `key` that warns of that also releases the order, so there's no chance to repeat
   the hand-over first. *New:* if just the last whole line is lost, there's no warning at all.
4. Two runs at once of the same 50 orders, with different journals, and one by way of the script
   above, left 76 released orders.
5. A clerk retags and fills an order whose number never reached the journal. It's entered again,
   with the warning, and exit 0.

**The listing is wrong, or goods aren't sent**

6. Key the demo, cancel 1002, and run `settle F2`. It reads 1002 as canceled, and still lists 18 OIL
   as supplied, with exit 0 and no warning.
7. The stock program is put back to before 1001, and gives that number to a later order. The lost
   order is still listed as supplied. *New:* the later one can't be settled from its own number,
   which "belongs to" the lost one, though it has the later one's tag.
8. `settle F2` from an order with 8 TEA and 36 BEANS lists the BEANS as 4 shorted and none supplied,
   with no warning. It also takes any unrelated order for that customer.
9. `write-off F1` lists 30 BEANS as shorted, though its own 1001 was released with 24.
10. *New:* `settle F1 --from 1001 --from 1003` uses only 1003, and exits with 0. Many programs let
    the last option win, but here that's the very slip in the ticket: 24 BEANS sent, and 30 shorted.
11. The demo's file, cut after its first row, releases F1 with no RICE. The whole file is then refused.

### What else I tried, and found right
- **Random runs.** 793 histories on the built programs, with cuts, signals, timeouts of a few ms, a
  clerk's edits and all five of the clerk's commands, checked against the depot's records. Nothing
  went in twice, the units agreed, and no clerk's command changed another order or the depot. I
  didn't cut the power to a real disk.
- **Files.** A byte-order mark, CR LF, a lone CR, stray quotes, repeated columns and headings, ragged
  rows, odd numbers, pipes, and the listing as input.
- **Screens.** Codes and references that look like keys or prompts, wide characters, orders of several
  pages, and stock programs that print or page for ever.
- **The journal,** missing, behind a link, and replaced or emptied during a run. Closed and full output.
- **Size.** Journaling and listing 200,000 orders, or one of 20,000 rows, takes under a second. Keying
  500 takes 2 s.

## 2027-01-07, second review, of d97055c

**I found no new bug.** The code hasn't changed since the review above, so its bug is still open.

### For the owner to decide
I saw each of these on the built programs. I don't count them as bugs, since each is deliberate, or
needs something that SCREENS.md doesn't promise. The numbers go on from the list above.

**Goods go twice, or not at all, and nothing says so**

12. **A warning is given only once, and can be lost.** Key 5 RICE with `--cut 1`, have a clerk retag
    and fill 1001, and key again with `--cut 2`. That run warns that the order is "entered again",
    but a real cut would blank its screen. The next run releases 1002 with no warning, and no listing
    mentions it. If standard error is a full disk (`2>/dev/full`), the run gives no warning and goes
    on: it enters the order again, or cuts off a damaged end of the journal (rule 8).
13. **Ditto marks hide an order.** With a fifth column for notes, the rows `B,C100,RICE,2,"` and
    `C,C100,RICE,3,"` are one row with a quoted note, as CSV has it. B is keyed, and C is never
    mentioned. Likewise `A,C100,RICE,1,000`, with its note left off, is keyed as 1 unit.
14. **A journal isn't tied to its depot.** Key the demo into a practice copy, and then into the real
    depot with the same journal. The second run keys nothing, and lists F1 as supplied.

**Goods that were sent can't be settled,** so the order stays open, or is written off as shorted

15. **A mistyped customer.** If F3's C999 was a slip for C100, the corrected file is refused, and so
    is `settle` from the order that a clerk keyed for C100.
16. **Two orders sent as one.** A asks for 5 RICE and B for 3, and a clerk sends one order of 8. A is
    settled with "3 more than ordered", and B is refused, since the stock order "belongs to order A".
17. **A stock order that can't be read,** because it has a product with a space in its code, such as
    `BAKED BEANS`, or the clerk pressed the up arrow in its reference. Every `settle` exits with 3,
    and says only "unexpected screen". A partial order that's given such a line stays pending.

**Others**

18. A `hand-over` of the wrong id can't be undone, even if nothing was keyed. `retry` refuses it, and
    `reopen` exits with 0 and changes nothing.
19. Whatever the stock program leaves running is killed as it ends, even under `setsid nohup`. A
    background job that stood for printing the picking lists never ran. README.md doesn't say so.
20. If the stock program goes back to `OPERATOR>` on signing off, each sign-off waits out the whole
    timeout. With a damaged index, that's once for each order: 4 orders took 2 minutes.
21. The timeout covers all of an order's pages together, and not each `MORE>`. With `--timeout 2s`, a
    partial order of 199 lines at 19,200 baud stays pending, as "gave no prompt".
22. The stand-in numbers orders by counting them. After the demo, take 1001 out of depot.json, and the
    next new order is written over the released 1002.

### What else I tried, and found right
- **Another stock program,** written from SCREENS.md alone. After a cut, the listing was the same with
  a raw terminal, a byte at a time, lines padded to 79, 80 and 81 columns, NUL padding, and a screen
  that's cleared after each answer.
- **A noisy screen.** 150 histories with lost characters, lost or doubled lines and broadcast
  messages. No order or line went in twice, and what was listed as supplied was right.
- **Size.** Keying 30,000 orders takes 34 s, and one of 20,000 lines takes 9 s with a cut near its end,
  both on a disk in memory. With three years of 300 orders a day, the journal is 400 MB, and a
  command takes 2 s and 800 MB, or 4 s and 2.2 GB for a full `report`.
- **The command line.** Odd journal paths, ids that begin with a dash, huge timeouts, the driver's own
  options after `--`, and closed standard input and error.
- **Failures.** A limit on file size that stops a run partway, and a killed driver whose stock
  program has a child in another session.
- **Files.** Windows-1252 text, rows of bare commas, a DOS end mark and trailing NULs are refused.
- **README.md's commands,** run as they're written. I didn't cut the power to a real disk.
