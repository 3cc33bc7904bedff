# Notes

## Open questions
- Should a dialog keep `may have been kept` through a typing mistake? Today the mistake's message takes the place of those words, and if the next save then fails without writing anything, it says just `Try that again`, though the first try may be in the record.

## Rules that must always hold
1. An item leaves only the country that it was last recorded in. Only declarations in force count as records, so a void one moves nothing.
2. An item travels in one vehicle at a time. It goes with its case, unless it has an exception.
3. A form that keeps rules 1 and 2, and loads something between two countries, is accepted. Each loaded vehicle gets one declaration.
4. The ranges on a declaration expand to exactly the items that it declares. Its rows and totals are theirs, with the details that they had when the crossing was completed.
5. A declaration's page never changes, and nor does a void one's notice, whatever is repacked, corrected, voided or issued later. Their files are never replaced or removed.
6. Whatever entered a foreign country and wasn't recorded leaving is on the list of items still abroad, and nothing else is. No item is marked there as missing a crossing that's dated before it came.
7. Voiding can't be undone, a replaced declaration stays replaced, and no number is used again.
8. Straight after `e` on a declaration, each vehicle holds exactly the items of its void declaration, and nothing else is loaded.
9. Voiding one declaration and issuing it again, unchanged, changes no item's mark or note.
10. A correction changes no other item's details, and doesn't move, repack, load or unload anything.
11. Clearing the form moves nothing, and replaces nothing.
12. What the screen shows as entered is saved, so a change that can't be saved is refused. One that's refused or canceled changes nothing, unless a failed save leaves the record in doubt, and then the message says that it `may have been kept`.
13. Trouble with one page's file never keeps another page from being written, and is never passed over in silence.
14. When a list is accepted, each line below its headings that has anything in a cell is exactly one item.

## Other rules

### The list
- An item's number is a whole number from 1, and the list may have gaps. A printed range never spans a gap, and a typed range that does is refused.
- An item that's sold or lost abroad stays on the list of items abroad, since none can be removed.
- Weights have up to three decimal places and values up to two. More are refused, and never rounded.
- A line break in the list is an LF or a CR. Other separators in a description or a case, such as U+2028, are read as spaces.
- Two columns with the same heading are refused, even if they aren't used. Only wholly empty headings may repeat. A control character in a heading is printed as U+FFFD.

### The form
- Countries are whatever is typed, so a customs union can be entered as one country. The form warns of one that's new to the tour.
- Names of countries, cases and vehicles that differ only in capitals or extra spaces are the same, and keep their first spelling. The Turkish İ and ı aren't matched with i and I.
- An item that leaves before the date it arrived gets a warning and isn't refused, since one mistyped year would otherwise strand the tour.
- A new form keeps the last one's vehicles, with nothing loaded. Adding a vehicle's name again only changes whether it's a truck or a flight.
- Dropping a vehicle also drops the exceptions that put items in it, so those items go with their cases again.
- A case is only a name, and has no weight or value unless it's on the list as an item too. It exists while something is in it.
- An exception lasts for one crossing, and doesn't repack the item. So a case whose item was left behind can't cross again until that item catches up, is repacked or gets another exception.
- An item that travels apart from its case is declared as loose.

### Voiding and issuing again
- If later declarations are in the way of voiding one, the refusal names the one with the highest number, such as 2.2 and not 2.1. It comes before the reason is asked for.
- A crossing with no declaration in force doesn't make its country or its spelling known. Its notes still count.
- A void declaration's reason counts as its items' note in that crossing, in place of any that they had, so it goes by that crossing's turn and not by when it was voided.
- Issuing again matches the old countries, vehicles and cases to today's as if they were typed, so they get today's spelling. A vehicle that's still on the form keeps its place, and is a truck or a flight as it was on the void declaration.
- The form replaces just the declarations that it was filled from, and not one that's voided afterward. One that shares no item with a new declaration isn't replaced, and can still be issued again.
- A crossing shares a turn whatever its countries' capitals, and keeps that turn if it's voided. One that shares a turn passes it on when it's issued again.

### Saving, and the tour's files
- After `may have been kept`, the window still shows the tour without the change, and the dialog keeps those words until a try succeeds. If the change was kept and the user cancels, other changes are refused as if tour.json had been changed outside the window, until the tour is reopened. `new` uses the same words if its save fails and a tour may be there.
- If tour.json is replaced or damaged while a window is open, that window writes nothing until the file is moved away. If the file is missing, the next change or `w` saves the window's tour.
- A declaration is a plain text page, with no official layout.
- A missing declaration or notice is written again when the tour is opened, and one that differs from the record, or isn't in it, is reported. Files with other kinds of name are ignored.
- A link in place of still-abroad.txt is reported and never written through, wherever it leads.
- If several files are in the way, the screen names the first: the folder declarations, then the declarations in order, each followed by its notice, then still-abroad.txt, then any declaration or notice that isn't in the record.
