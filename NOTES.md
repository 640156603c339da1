# Notes

## Open questions
- **Should `key` hold back until someone has seen the warning of a damaged end?** Today only the
  `key` that drops the end holds back. If a cut blanks its screen, or a script runs it again on exit
  code 3, the next run keys an order whose hand-over was lost.
- **Should a refused `retry` leave a damaged end in place?** A refusal is to change nothing, but a
  clerk's command warns and cuts the end off before it looks at the order. Today it still does.

## Rules that must always hold
1. **No order goes in twice.** An order is entered only after a successful search shows that it's
   absent. A search that fails or stops partway shows nothing.
2. **No line goes in twice, and no customer is sent more than they ordered.**
3. **Every unit is accounted for.** For every product, the supplied, shorted and unresolved units
   add up to the units ordered.
4. **An order that someone else has since edited is left alone.**
5. **No order is forgotten.** Whenever the power fails, running the same command again finishes the
   work, or names what a clerk has to look at. That takes one more run if the first drops a torn or
   damaged end of the journal.
6. **What's listed as supplied really went in.**
7. **An order is keyed with just the units that one row gives for each product.**
8. **Nothing is dropped from the journal without a warning.**
9. **Two runs never key into the same stock program at once.**
10. **What `settle` lists as supplied was allocated in a released order for that customer,** and it
    never counts another order's goods.
11. **`hand-over`, `retry`, `write-off` and `settle` change nothing in the stock program.**
12. **An order that's handed over or closed is never keyed again.** One that was ever closed can't be
    made pending again, even once it's reopened. A retry that an older build journaled stands.
13. **Every `key` names all that's left for a clerk,** unless it stops with exit code 2.
14. **`reopen` never starts the stock program, and changes no other order.**
15. **Only an order's latest closing counts in a listing,** and none does while it's reopened.
16. **No file, number or row that's given is passed over without a word.**
17. **No power cut hides that an order was entered again.**

## Other rules
- The stock program is taken to show the screens in SCREENS.md. It has to search by reference, show
  who last changed an order, and lock an order that's being amended.
- It's also taken to run on this machine, and to write a change to its files before it confirms it,
  though it needn't sync them. Nothing checks that the journal is on their file system.
- A finished or closed order isn't checked again. So one that the stock program loses, or that a
  clerk cancels later, is still listed as supplied.
- Ids, codes and the operator's name are put in capitals. Each is 1 to 20 letters, digits or
  `- _ . /`, and an order has 1 to 999,999 units of a product.
- A file in which an order has two rows for one product is refused whole, whatever their units. The
  message gives the first repeat's line, the order and the product.
- A file whose last line has no line break after it is refused whole, since it may have been cut
  off. That goes for a lone heading too. A line break is LF or CR LF.
- A file is refused whole if any quoted cell, even in the heading, has both a line break and four or
  more commas. The message gives the line on which its row begins.
- An order in the journal keeps its units, even if an older build added them up from several rows.
- A file with a bad row, or with a known id whose order has changed, is refused whole. So is one
  whose heading lacks a column, even if it's empty. A file with just the heading has no orders.
- Orders are keyed oldest first. A shortage is final, and nothing is put on back order.
- A part pack is rounded down. 30 units in packs of 12 are keyed as 2 packs, and 6 are shorted.
- An unknown product is left for a clerk, and the rest of its order is released. An order in which
  no line could be keyed is canceled.
- All of an order's units are unresolved while it's pending, or left whole for a clerk, even if
  some of its lines went in. An order that's left for a clerk isn't keyed again, unless it was left
  for "no such customer" and is retried.
- An order is also left for a clerk if its customer is unknown, if it differs from the journal, if it
  went in and can't be found, if several orders have its tag, or if it was keyed with another journal.
- If an earlier run began an order, never learned its number, and a search now shows it absent, it's
  entered again. Just before that, a warning on standard error gives its id and customer, since a
  clerk may have overwritten its tag. From then on, each of its rows has `entered again` at the end
  of its NOTE, in every listing, even once it's closed or if an older build entered it. Only being
  left for "no such customer" clears that. It doesn't change the units, the exit code or which orders
  are listed.
- A search has failed if its page has anything on it but the list, blank lines and the menu.
- A partial order that was keyed under another operator name counts as edited by someone else.
- Any other trouble, such as a failed search, a hang or an order that's in use, leaves that order
  pending until the next run. The stock program is started again for the next order. An order whose
  screen can never be read stays pending, and every run exits with 3.
- `key` lists its file's orders, every order that still has clerk rows, and any others whose outcome
  no `key` has printed yet. They all count toward its exit code. Closing an order is a new outcome,
  but repeating the command that closed it isn't.
- `report --open` lists pending orders too, since their units are unresolved.
- `retry` refuses any order that was ever closed, even one that an older build's retry has left
  pending. It succeeds, and changes nothing, for any other that's `pending: not keyed yet`.
  `hand-over` refuses an order that's closed, or left for another reason.
- `reopen` succeeds, and changes nothing, for any order that has clerk rows, even if it was never
  closed. It refuses one that was retried and is now pending or finished with none.
- A closing that's reopened before the next `key` is never listed by one.
- An id or a file can only follow `--` if it begins with a dash, or is the last word. So
  `key … -- van1.csv van2.csv` is refused. A flag, such as `--open`, can't be repeated either.
- `--from` is numbers in decimal digits, with a comma between them and no spaces or signs. Their
  order and leading zeros don't count, so `1001,01001` is a repeat.
- `settle` without `--from` means the number in the NUMBER column, even for an order that's closed.
  So it's refused for one that was settled from other numbers.
- `settle` refuses what it can from the journal before it starts the stock program. It then reads
  the numbers in ascending order, and stops at the first refusal or trouble, with no listing.
- A canceled stock order that `settle` was given belongs to that order until it's reopened, like the
  rest.
- A reopened order keeps the stock order in its NUMBER column, and any that has its tag, even if it
  was settled from them. By rule 10, no other order can be settled from those.
- `settle` only warns of products that weren't ordered once every number has passed, just before it
  closes the order. A line for an ordered product that isn't a clerk row counts nowhere, and gets no
  warning.
- A run waits up to 5 s in all for others to let go of its journal and its stock program. It then
  stops, says which is in use, and has journaled and keyed nothing. A run holds both until its
  listing has been written, so a long one that waits in a pager keeps other runs out.
- A run that was killed or lost power keeps nobody out once its stock program has gone. `report`
  never waits.
- A torn or damaged end of the journal is dropped, with a warning on standard error that gives its
  size. It says that a `hand-over` or another clerk's command may be lost, and to repeat those before
  running the latest files again. `report` leaves the file as it is. The other commands warn and
  then cut the end off, even if they go on to refuse the order. Since `report` never waits, it could
  also take a record that a run is writing at that instant for a torn one.
- A `key` that drops the journal's end journals its file's orders and lists as usual, but doesn't
  start the stock program. So it exits with 3 if anything is pending, and the next run goes on. If
  a clerk's command dropped the end, no `key` is held back.
- Damage with a record after it stops the program. The journal can then be moved aside, and each
  unfinished file run again. The orders that already went in will be left for a clerk. The new
  journal doesn't know what was handed over or closed, so take those orders out of the files first.
- Where the file system can't be flushed as a whole, as on FAT or before Linux 5.17, the driver warns
  and goes on.
