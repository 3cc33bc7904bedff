# Reviews

## 2027-01-07, of the program at f121b29
**No bug found.** Three things work as README.md and NOTES.md say, but could hurt a user.

### For the owner to decide
Each starts from a new tour and steps 1 to 4 of README.md, and was seen in the built program.

1. **Should a declaration that's issued again keep its old place among the crossings?** README.md gives voiding and issuing again as the way to get a corrected page. The new one counts as the latest crossing, whatever its date, and that changes what's marked as left behind.
   - A true mark is lost. Do step 5, then `x` `1-5,21` ⏎ ⏎ `forgotten` ⏎ `c` `y`. The screen says `6 items left behind`, and still-abroad.txt has the violins as `LEFT BEHIND IN France`, with their note. Correct item 1's value, void 1.2, and press `e` `c` `y`. Nothing has moved, but the violins are now just `IN France`. The count, the line `Not on` and the note are gone, with no warning, and `b` offers France as the country being left, though the orchestra is in Spain.
   - A false mark appears. Cross to Spain with the violins by air (2.2) and the rest by truck, and take just the truck back to France. The violins are `LEFT BEHIND IN Spain`. Void 2.2 and issue it again unchanged. They lose their mark, and the truck's 16 items are `LEFT BEHIND IN France`, as not on a crossing of two days before they came.

   The items stay on the list, under the right country. NOTES.md gives the rule, but its only example is a forgotten crossing.
2. **Should there be a way to take back `e` on the page Declarations?** Void 1.2, and fly the violins to France on a form that's filled in by hand. Later, press `e` on 1.2 by mistake. With nothing loaded it doesn't ask, and it overwrites any border that was typed. The form then says `Replacing 1.2`, even after Esc, dropping every vehicle, reopening the tour and typing another border. Take everything on to Spain by truck, and that page, France to Spain, says `Replaces 1.2`, which was a flight from the UK to France. The confirmation shows `Replacing`, but no key removes it.
3. **Should the form warn of an item that leaves with another entry than it came with?** In France, correct item 1 to `Violin, other` and 1.00, and take everything home. France's entry page has the Vuillaume at 185,000.00, and its exit page has the other violin at 1.00. Neither page nor the confirmation mentions the change, and an officer checks just those things.

### What was tried
- About 85 lists: odd numbers and amounts, byte-order marks, quotes, repeated headings, short and long rows, invisible characters and case names that look alike. Each was read exactly or refused.
- 40 random tours of 40 steps, with repacking, exceptions, corrections, voiding and issuing again, and reopened at each step. A separate checker read the pages alone, and followed every item, range and total. No page changed, and all 991 came out the same after their folder was deleted.
- The correction dialog with pastes, undo, arrows, clicks, a long description and very small screens. The largest item numbers and totals, and the years 0000 and 9999, were saved and read back.
- A second window, a terminal that's closed during a dialog, a backup that's restored under an open window, a tour.json that's cut short, and links to the tour's folder, its record and its declarations. Nothing saved was lost, and each trouble was reported. As was known, `open tour/.` is refused, and so is leaving `TÜRKİYE` after entering `Türkiye`.
- 600 items over 200 borders took 9 s in all. Starting a tour of 5,000 items, each in its own case, took 1 s.
- Not tried: a failing disk, a power cut, or replacing tour.json between its check and the save.
