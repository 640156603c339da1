# Notes

## Open questions for the owner
1. **What do the real stock program's screens say?** SPEC.md doesn't name the program, so the
   driver is written for a made-up one, and the project has a stand-in that behaves that way.
2. **Does the real program keep what it has confirmed?** The driver takes it that it does, and only
   doubts what it typed and saw no confirmation for.
3. **Should a part pack be rounded up?** It isn't. 30 units in packs of 12 are keyed as 2 packs, and
   the other 6 units are shorted.

## Rules that must always hold
1. **No order goes in twice.** An order is entered only after a successful search shows that it's
   absent. A search that fails or stops partway shows nothing.
2. **No line goes in twice, and no customer is sent more than they ordered.**
3. **Every unit is accounted for.** For every product, the supplied, shorted and unresolved units
   add up to the units ordered.
4. **An order that someone else has since edited is left alone.**
5. **No order is forgotten.** Whenever the power fails, running the same command again finishes the
   work, or names what a clerk has to look at.
6. **What's listed as supplied really went in.**
