# Notes

## Rules that must always hold
1. **No order goes in twice.** An order is entered only after a successful search shows that it's
   absent. A search that fails or stops partway shows nothing.
2. **No line goes in twice, and no customer is sent more than they ordered.**
3. **Every unit is accounted for.** For every product, the supplied, shorted and unresolved units
   add up to the units ordered.
4. **An order that someone else has since edited is left alone.**
5. **No order is forgotten.** Whenever the power fails, running the same command again finishes the
   work, or names what a clerk has to look at. That takes one more run if the first drops a torn or
   damaged end of the journal. Every `key` names all that's left for a clerk, unless it stops with
   exit code 2.
6. **What's listed as supplied really went in.** For a settled row, it was allocated in a released
   order for that customer, and is never another order's goods.
7. **An order is keyed with just the units that one row gives for each product.**
8. **Nothing is lost without a word.** No file, number or row that's given is passed over in
   silence, and nothing is dropped from the journal without a warning.
9. **Two runs never key into the same stock program at once.**
10. **A clerk's command changes nothing in the stock program, and no order but its own.** Only
    `settle` starts the stock program.
11. **An order that's handed over or closed is never keyed again.** One that was ever closed can't
    be made pending again, even once it's reopened. A retry that an older build journaled stands.
12. **Only an order's latest closing counts in a listing,** and none does while it's reopened.
13. **No power cut hides that an order was entered again.**

## Other rules
These are the ones that neither SPEC.md nor README.md gives.

### What's taken for granted about the stock program
- It can search by reference, shows who last changed an order, and locks an order that's being
  amended.
- It runs on this machine, and writes a change to its files before it confirms it, though it needn't
  sync them. Nothing checks that the journal is on their file system. Where that can't be flushed as
  a whole, as on FAT or before Linux 5.17, the driver warns and goes on.
- A finished or closed order isn't checked again. So one that the stock program loses, or that a
  clerk cancels later, is still listed as supplied.

### The orders file and the command line
- Ids, codes and the operator's name are put in capitals. Each is 1 to 20 letters, digits or
  `- _ . /`, and an order has 1 to 999,999 units of a product.
- A file is refused whole if it has a bad row, or a known id whose order has changed. The message
  gives the line on which the bad row begins. For a repeated product that's the first repeat, and it
  gives the order and the product too.
- The heading has to have every column, so an empty file is refused. The rules on line breaks and
  quoted cells cover the heading too. A file with just the heading has no orders.
- A line break is LF or CR LF.
- An id or a file can only follow `--` if it begins with a dash, or is the last word. So
  `key … -- van1.csv van2.csv` is refused. A flag, such as `--open`, counts as an option that can't
  be repeated.
- `--from` is numbers in decimal digits, with a comma between them and no spaces or signs. Their
  order and leading zeros don't count, so `1001,01001` is refused as a repeat.

### Keying
- Orders are keyed oldest first. A shortage is final, and nothing is put on back order.
- A part pack is rounded down. 30 units in packs of 12 are keyed as 2 packs, and 6 are shorted.
- An unknown product is left for a clerk, and the rest of its order is released. An order in which
  no line could be keyed is canceled.
- A whole order is left for a clerk if its customer is unknown, if it differs from the journal, if
  it went in and can't be found, if several orders have its tag, or if it was keyed with another
  journal. A partial order that was keyed under another operator name counts as edited by someone
  else.
- A search has failed if its page has anything on it but the list, blank lines and the menu.
- Any other trouble, such as a failed search, a hang or an order that's in use, leaves that order
  pending until the next run. The stock program is started again for the next order. An order whose
  screen can never be read stays pending, and every run exits with 3.
- The warning that an order is being entered again gives its id and customer, on standard error.

### Listing
- All of an order's units are unresolved while it's pending, or left whole for a clerk, even if some
  of its lines went in. So `report --open` lists pending orders too.
- Every order that `key` lists counts toward its exit code.
- The next `key` lists a closed order once more, unless it has been reopened by then. Repeating the
  command that closed it doesn't get it listed again.

### The clerk's commands
- `hand-over` refuses an order that's closed, or left for another reason.
- `retry` succeeds, and changes nothing, for an order that's `pending: not keyed yet`, unless that
  was ever closed.
- `reopen` succeeds, and changes nothing, for any order that has clerk rows, even if it was never
  closed. It refuses any other that isn't closed.
- `settle` without `--from` means the number in the NUMBER column, even for an order that's closed.
  So it's refused for one that was settled from other numbers.
- `settle` refuses what it can from the journal before it starts the stock program. It then reads
  the numbers in ascending order, and stops at the first refusal or trouble, with no listing.
- A canceled stock order that `settle` was given belongs to that order until it's reopened, like the
  rest.
- `settle` only warns of products that weren't ordered once every number has passed, just before it
  closes the order. A line for an ordered product that isn't a clerk row counts nowhere, and gets no
  warning.

### Taking turns
- A run waits up to 5 s in all for others to let go of its journal and its stock program. It then
  stops, says which is in use, and has journaled and keyed nothing. `report` never waits.
- A run holds both until its listing has been written, so a long one that waits in a pager keeps
  other runs out. One that was killed or lost power keeps nobody out once its stock program has
  gone.

### A damaged journal
- Every command warns of a torn or damaged end, on standard error, with its size and what to repeat.
  `report` leaves the file as it is, and may take a record that's being written at that instant for
  a torn one. The others then cut the end off. A clerk's command does so even if it then refuses the
  order, and no `key` holds back after that.
- Damage with a record after it stops the program. The journal can then be moved aside, and each
  unfinished file run again. The orders that already went in will be left for a clerk. The new
  journal doesn't know what was handed over or closed, so take those orders out of the files first.
