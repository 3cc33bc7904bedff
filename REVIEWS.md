# Reviews

## 2027-01-07, of the program at f121b29
**No bug found.** Three things work as README.md and NOTES.md say, but could hurt a user.

### For the owner to decide
Each starts from a new tour and steps 1 to 4 of README.md, and was seen in the built program.

1. **Should a declaration that's issued again keep its old place among the crossings?** README.md gives voiding and issuing again as the way to get a corrected page. The new one counts as the latest crossing, whatever its date, and that changes what's marked as left behind.
   - A true mark is lost. Do step 5, then `x` `1-5,21` ⏎ ⏎ `forgotten` ⏎ `c` `y`. The screen says `6 items left behind`, and still-abroad.txt has the violins as `LEFT BEHIND IN France`, with their note. Correct item 1's value, void 1.2, and press `e` `c` `y`. Nothing has moved, but the violins are now just `IN France`. The count, the line `Not on` and the note are gone, with no warning, and `b` offers France as the country being left, though the orchestra is in Spain.
   - A false mark appears. Cross to Spain with the violins by air (2.2) and the rest by truck, and take just the truck back to France. The violins are `LEFT BEHIND IN Spain`. Void 2.2 and issue it again unchanged. They lose their mark, and the truck's 16 items are `LEFT BEHIND IN France`, as not on a crossing of two days before they came.

   The items stay on the list, under the right country. NOTES.md gives the rule, but its only example is a forgotten crossing.
2. **Should there be a way to take back `e` on the page Declarations?** Void 1.2, and fly the violins to France on a form that's filled in by hand. Later, press `e` on 1.2 by mistake. With nothing loaded it doesn't ask, and it overwrites any border that was typed. The form then says `Replacing 1.2`, even after Esc, dropping every vehicle, reopening the tour and typing another border. Take everything on to Spain by truck, and that page, France to Spain, says `Replaces 1.2`, which was a flight from the UK to France. The confirmation shows `Replacing`, but no key removes it.
3. **Should the form warn of an item that leaves with another entry than it came with?** In France, correct item 1 to `Violin, other` and 1.00, and take everything home. France's entry page has the Vuillaume at 185,000.00, and its exit page has the other violin at 1.00. Neither page nor the confirmation mentions the change, and an officer checks just those things.

### What was tried
- About 85 lists: odd numbers and amounts, byte-order marks, quotes, repeated headings, short and long rows, invisible characters and case names that look alike. Each was read exactly or refused.
- 40 random tours of 40 steps, with repacking, exceptions, corrections, voiding and issuing again, and reopened at each step. A separate checker read the pages alone, and followed every item, range and total. No page changed, and all 991 came out the same after their folder was deleted.
- The correction dialog with pastes, undo, arrows, clicks, a long description and very small screens. The largest item numbers and totals, and the years 0000 and 9999, were saved and read back.
- A second window, a terminal that's closed during a dialog, a backup that's restored under an open window, a tour.json that's cut short, and links to the tour's folder, its record and its declarations. Nothing saved was lost, and each trouble was reported. As was known, `open tour/.` is refused, and so is leaving `TÜRKİYE` after entering `Türkiye`.
- 600 items over 200 borders took 9 s in all. Starting a tour of 5,000 items, each in its own case, took 1 s.
- Not tried: a failing disk, a power cut, or replacing tour.json between its check and the save.

## 2027-01-07, a second review, of the program at ab01dbb
**No bug found.** This looked where the review above didn't. Four more things work as README.md or NOTES.md says, but could hurt a user.

### For the owner to decide
Each starts from a new tour, and was seen in the built program. The steps are those of README.md.

1. **Should "left behind" depend on where the orchestra is?** Any later crossing out of a country marks all that's there, and nothing else does. The items stay on the list, under the right country.
   - One item goes home early. Do steps 1 to 4, and then `b` ⏎ `UK` ⏎ `2027-03-02` ⏎ `x` `13` ⏎ Down Down ⏎ ⏎ `c` `y`, to fly the bassoon home for repair. The orchestra is still playing in France, but the screen says `21 items left behind`, they're all `LEFT BEHIND IN France`, and `b` offers the UK as the country being left.
   - A forgotten entry isn't marked. Do steps 1 to 3 and `c` `y`, so that the scores go unrecorded. Take all the cases on to Spain on 2027-03-04. Then enter the scores' crossing from the UK to France, with its real date of 2027-03-01. They came before the orchestra left and never went on, but they're just `IN France`, and the screen counts nothing as left behind.
2. **Should a declaration that's issued again keep its old cases and notes?** It has the old date, but today's packing.
   - Do steps 1 to 4, and `r` `1-5,21` ⏎ `Fiddles` ⏎. Void 1.2, and press `e` `c` `y`. The old page has `Case Violins: 1-5, 21`, and the new one has `Loose 1-5, 21`, though the violins were in a case both then and now. The form shows an exception for them, but neither it nor the confirmation says that they'll be declared as loose.
   - Do steps 1 to 6. Void 2.1 and then 1.1, and issue 1.1 and then 2.1 again, unchanged. The page for 2027-03-01 now has the scores in the case Stage, where they were packed only for the next border. The bassoon is still left behind, but its note `being mended` is gone from still-abroad.txt, with no warning.
3. **Should a failed save say that the change may have been kept?** Do steps 1 to 4, and correct item 1's weight to 7 while the disk fails the sync that follows the rename of tour.json. (That was `strace -f -e inject=fsync:error=EIO:when=2`.) The dialog says `Try that again: can't save the tour`. After Esc the screen has 0.450, and `w` says that tour.json `was changed outside this window`. On reopening, the weight is 7.000. A voiding that's refused and canceled in this way takes effect too, and can't be undone. README.md names this gap, but rule 15 of NOTES.md says, with no exception, that a refused or canceled correction changes nothing.
4. **Is it acceptable to lose a tour.json that arrives during a save,** as it might in a folder that's synced with another computer? Do steps 1 to 4, and do steps 5 and 6 in a copy of the folder. Press `1` in the first tour, and move the copy's tour.json in while that's being saved. (The sync was slowed to 1.5 s.) The file ends up with one crossing instead of two, and nothing is reported. README.md names this gap, which lasts only as long as the save.

### What was tried
- 1,476 runs that completed, corrected or voided, each with an I/O error or a kill set for one system call. Wherever the tour was reopened, its record and pages were exactly the old ones or the new ones. A refused change was kept in six runs, as in question 3. In three, the error hit the first drawing, and the window stayed blank and held the tour's lock. One was repeated by hand, and ended at Ctrl-C.
- 200 runs of 300 random keys, clicks, wheel turns, pastes and resizes, down to a screen of no size. None crashed, and each tour reopened with its pages in order.
- The four pages and most dialogs, read in a real terminal: at 80 by 24 with 1,200 items and 12 vehicles, and with the demo list at that size and at 40 by 12.
- 25 odd names, such as Persian, emoji, noncharacters and `$type`, each used as a description, case, country, vehicle, note and reason, and then corrected, voided, issued again and reopened. All were kept but one, with U+200E, whose list was refused. `Österreich` matches with its accent typed either way.
- 250 copies of tour.json with one value changed. Each opened or was refused as damaged, and none crashed.
- Folders named `.`, `..`, with odd characters or inside another tour, a folder that's renamed while open, and a list that's read from a pipe. Lines that end in CR alone are refused, with the reason. `new i/../j` is refused as `access is denied` when there's no folder i.
- Completing, voiding, repacking and issuing again 5,000 items, each in its own case, took under a second in all.
- Not tried: a real power cut, a network disk, or a user other than root.
