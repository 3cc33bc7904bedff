# crossings

A full-screen form for an orchestra's stage manager. It records which instruments and cases cross each border, by truck or by air, writes a declaration for each vehicle, and finds anything that entered a country without being recorded leaving.

## Start a tour

    stet build
    tmp/main new tour --list demo/list.csv --holder "Tyne Sinfonia" --home UK --currency GBP
    tmp/main open tour

The customs list is a CSV file in UTF-8, with the columns `number`, `description`, `weight` (kg), `value` and, if you like, `case`. A row's weight and value are for the whole row, so a row of 40 music stands gives those of all 40. A row is one line, so a list is refused if any cell has a line break in it, even in a heading or in a column that isn't used. The list is copied into the folder. From then on its items can be corrected, but none can be added, removed or renumbered. Every change is saved as you make it.

Other columns are allowed, and aren't used. `new` names them after the totals, and then lists the items that are in no case, so read these lines before you set out:

    Columns not used: Quantity, Cases, column 7.
    Loose items: 1-2, 4.

A column with a blank heading is named by its place, and is left out if all of its cells are blank too.

| Key | On the page Crossing |
|-|-|
| `b` | Enter the border: from, to and the date |
| `t`, `f`, `d` | Add a truck, add a flight, or drop a vehicle |
| `1` to `9`, `0` | Load the selected case in that vehicle, or unload it |
| Space | Move the selected case to the next vehicle |
| `a` | Load all the cases that are still waiting in the country being left |
| `x` | Make an exception: some items stay behind, or go in a vehicle without their case |
| `r` | Repack items into another case, or leave them loose |
| `c`, then `y` | Complete the crossing, and write its pages |

Left and Right go to the pages Items, Declarations and Abroad. Tab moves between panes, `w` writes any missing files again, and `q` quits. If something is in the way of a page's file, it's left alone and named on the screen, and the other pages are still written.

To try it, type these, with Enter at each ⏎:

1. `b` ⏎ `France` ⏎ `2027-03-01` ⏎ enters the border.
2. `t` `NX21 ORC` ⏎ `f` `AF 1281` ⏎ adds a truck and a flight.
3. `2` puts the violins on the flight, and `a` ⏎ puts the other cases in the truck.
4. `x` `22` ⏎ Down ⏎ ⏎ adds the scores, which are loose, to the truck. `c` `y` completes the crossing.
5. `b` ⏎ `Spain` ⏎ `2027-03-04` ⏎ `r` `22` ⏎ `Stage` ⏎ `a` ⏎ packs the scores and loads everything for Spain.
6. `x` `13` ⏎ ⏎ `being mended` ⏎ `c` `y` leaves without the bassoon.

The declarations are now in tour/declarations/, and tour/still-abroad.txt has this:

    LEFT BEHIND IN France
    Entered  crossing 1, UK to France, 2027-03-01
    Not on   crossing 2, France to Spain, 2027-03-04
    Items    13
    Total    1 item, 3.400 kg, GBP 46,000.00
    Note     13: being mended

Until a crossing takes the bassoon out of France, the form won't declare it from anywhere else. If it did travel and nobody recorded that, enter that crossing now, with its real date and just that item.

## Correct an item

| Key | On the page Items |
|-|-|
| `e` | Correct the selected item's description, weight or value |

The fields start with the item's present entry, and take what the CSV list takes. Enter goes on to the next, and saves at the last. Esc cancels. The screen and still-abroad.txt follow at once, and the next crossing declares the new entry. Completed declarations and their notices keep what was declared, so to get a corrected page, void the declaration and issue it again. The CSV file isn't touched.

## Void a declaration, and issue it again

| Key | On the page Declarations |
|-|-|
| `v`, a reason, then `y` | Void the selected declaration |
| `e` | Fill the form from a void declaration, to issue it again |

A declaration that isn't void is *in force*. Voiding one puts its items back where they were, and can't be undone. If any of them is on a later declaration in force, void that one first. The declaration's file stays, and a notice such as 001-2-air-void.txt is written beside it. The reason is the items' note on the list of items abroad. A crossing with no declaration in force isn't counted there, and leaves nothing behind.

`e` fills the form from all of that crossing's void declarations that haven't been replaced, and asks first if the form has any load or exception. You get the old border, and each vehicle holds just its old items, by an exception wherever their cases wouldn't take them. Change what you like, and complete it under the next number. Each new declaration names the old ones that it shares an item with, as in `Replaces 1.1, 1.2`, and those can't be issued again.

To try it after step 6, Right Right `v` `ferry strike` ⏎ `y` voids 2.1, and `e` `c` `y` issues it again as 3.1.

## What's proved
The proofs are about calls that finish. They don't rule out a panic.

**Crossings**
- Each declaration in force takes its items out of the country that they were last recorded in, whatever has been voided. In every completed crossing, an item is in just one vehicle. A tour that's read from an edited file is checked against these rules as it's opened.
- An item with an exception goes where that says. Any other goes with its case, and stays if it's loose or its case isn't loaded. Loading a case leaves the other cases where they are, and an exception or repacking leaves the other items' exceptions or cases as they are. Turning keys into those changes, matching a typed name to a known one, and unloading an emptied case are only tested.
- A form is accepted exactly when it has a border between two countries, something is loaded, and all of that was last recorded in the country being left. Each loaded vehicle then gets one declaration, with exactly its items and their cases. An empty one gets none.

**Voiding and issuing again**
- Every item is where the declarations in force alone would put it.
- A declaration can be voided exactly when it's in force and none of its items is on a later one in force. If a later one is named, it's the latest of those. Voiding puts its items back in the country that it took them from, and changes no other item's place, no other declaration, and neither the packing nor the form.
- Exactly the void declarations have a notice, which ends with their ranges, total and reason. Its heading and file name are only tested.
- The form can be filled from a declaration exactly when it's void and no declaration names it as replaced. It's filled from all such declarations of that crossing. Each of their items is then in a vehicle with its old vehicle's name, nothing else is loaded, and no exception has a note or is needless. The border, which cases are loaded, and that two spellings of a name never make two vehicles are only tested.
- A new declaration replaces exactly those that the form was filled from and that it shares an item with. Printing the line `Replaces`, and turning `v` and `e` into these changes, are only tested.

**Correcting**
- A correction gives its item the new entry. It changes no other item's entry, no completed crossing, and neither the packing nor the form.
- A tour takes a new entry exactly when the list's totals would still fit. A correction that's refused, and closing a dialog, leave the window's tour as it was. Filling and reading the three fields, and turning `e` into a correction, are only tested.
- A crossing declares each item with the entry that it has when it's completed. Repacking, completing, voiding and issuing again change no entry.
- After a correction, writing the pages is tried with the corrected tour. What the screen shows of it is only tested.

**Declarations**
- The ranges after `Items` expand to exactly the declared items, each once, even when they fill several lines.
- Each `Case` or `Loose` line has exactly the declared items that are in that case or loose, and every item is on one.
- The total is the count of the declared items and the exact sums of their weights and values. The table is made from one row for each, with the entry that it was declared with. Writing an amount as digits, laying out the table's rows, and the page's heading and file name are only tested.

**Items abroad**
- An item counts as abroad exactly when its last record isn't at home, and it's placed in a foreign country exactly when it has entered it more often than it has left, on declarations in force.
- The list has each such item once, under that country, with ranges, totals and a table as above, from the present entries. It's marked as left behind exactly when a crossing that was entered later, and has a declaration in force, has left that country, whatever its date. The count of crossings, the order of the sections, and the lines `Entered`, `Not on` and `Note`, are only tested.

**Saving**
- No key changes the list that the tour started with, or a completed crossing, except to void a declaration that's in force, and each tour that's saved has all the crossings and voidings of the one in the window. However the tour goes on, a declaration's page comes out the same, and so does its notice once it has one.
- Before a tour or its pages are written, tour.json is checked, and they aren't written if it holds some other tour. The check itself is only tested, and misses a file that's replaced just after it.
- Writing the pages replaces only still-abroad.txt, and never replaces or removes a declaration or a notice. That a link at that name isn't followed is only tested.
- Once tour.json has passed the check, still-abroad.txt and every declaration and notice are tried, each with its own page, whatever happens to the others. If any of those tries fails, so does writing the pages. Writing or comparing their files, naming the first trouble on the screen, and reporting a declaration or a notice that isn't in the record are only tested.
- An action only changes the tour in the window to one that it has just saved, and the summaries are worked out from that tour. A save that reports a failure may still have reached the disk.
- A saved tour is never read back with another list, corrections, crossings, packing or form. That it can be opened again, and by only one window at a time, is only tested.

## What's only tested
Besides the above, reading the CSV and typed ranges, what `new` prints, the warnings, and drawing the screen.

- Random tours are typed at the screen, with up to four vehicles, dates in any order, corrections, and declarations that are voided and issued again. Every word of their pages is compared with a plain model's, and so are the warnings of what stays or leaves early.
- Stray keys are typed in any order, and the screen is compared with the files after each. They're also typed after tour.json has been replaced or cut short, and then no file may change.
- Lists are drawn with open quotes and line breaks, and each has to give one item for each line or be refused. Others are drawn with extra columns, and all that `new` prints is compared.
- Weights and values are drawn from digits, signs and marks, and a field has to read each as the list does.
- Folders, pipes, links and other text are put in place of any of the pages, and each change to the disk is failed in turn. The other pages still have to be written.
- Every kind of change is tried on a full disk, with 12 to 40 rows, and its refusal has to be in sight.
- Completing a crossing, correcting an item and voiding a declaration are tried through kills, power cuts and a failing disk.
- A tour that was saved before there was voiding or correcting opens with its pages unchanged, and can do both.
- The built program takes 5,000 items over 30 borders, corrects those that were left behind, and then voids every declaration.
