# crossings

This is a full-screen terminal form for the stage manager of a touring orchestra. It records which instruments and cases cross each border, by truck or by air, writes a customs declaration for each vehicle, and finds anything that entered a country without being recorded leaving.

## An example

Build the program, start a tour from the demo's customs list, and open it:

    stet build
    tmp/main new tour --list demo/list.csv --holder "Tyne Sinfonia" --home UK --currency GBP
    tmp/main open tour

Then type these keys, with Enter at each ⏎:

1. `b` ⏎ `France` ⏎ `2027-03-01` ⏎ enters the border.
2. `t` `NX21 ORC` ⏎ `f` `AF 1281` ⏎ adds a truck and a flight.
3. `2` puts the violins on the flight, and `a` ⏎ puts the other cases in the truck.
4. `x` `22` ⏎ Down ⏎ ⏎ adds the scores, which are loose, to the truck. `c` `y` completes the crossing.
5. `b` ⏎ `Spain` ⏎ `2027-03-04` ⏎ `r` `22` ⏎ `Stage` ⏎ `a` ⏎ packs the scores and loads everything for Spain.
6. `x` `13` ⏎ ⏎ `being mended` ⏎ `c` `y` leaves without the bassoon.

The declarations are now in tour/declarations/, and tour/still-abroad.txt has this:

    LEFT BEHIND IN France
    Entered  crossing 1, UK to France, 2027-03-01
    Not on   crossing 2, France to Spain, 2027-03-04
    Items    13
    Total    1 item, 3.400 kg, GBP 46,000.00
    Note     13: being mended

Until a crossing takes the bassoon out of France, the form won't declare it from anywhere else. If it did travel and nobody recorded that, enter that crossing now, with its real date and just that item.

Press `q` to quit. Every change is saved as you make it.

## Fill in a crossing

| Key | On the page Crossing |
|-|-|
| `b` | Enter the border: from, to and the date |
| `t`, `f`, `d` | Add a truck, add a flight, or drop a vehicle |
| `1` to `9`, `0` | Load the selected case in that vehicle, or unload it |
| Space | Move the selected case to the next vehicle |
| `a` | Load all the cases that are still waiting in the country being left |
| `x` | Make an exception: some items stay behind, or go in a vehicle without their case |
| `r` | Repack items into another case, or leave them loose |
| `n`, then `y` | Clear the form's border, loads, exceptions and `Replacing`. The vehicles and the packing stay |
| `c`, then `y` | Complete the crossing, and write its pages |

Left and Right go to the pages Items, Declarations and Abroad. Tab moves between panes, `w` writes any missing files again, and `q` quits. If something is in the way of a page's file, it's left alone and named on the screen, and the other pages are still written.

## Correct an item

| Key | On the page Items |
|-|-|
| `e` | Correct the selected item's description, weight or value |

The fields start with the item's present details, and take what the CSV list takes. Enter goes on to the next, and at the last it saves the correction, or names the first field that's wrong. Esc cancels. The screen and still-abroad.txt follow at once, and the next crossing declares the new details. Completed declarations and their notices keep what was declared, so to get a corrected page, void the declaration and issue it again. The CSV file isn't touched.

When you leave a foreign country, the form and its confirmation warn, as in `Corrected since entering France: 1, 13`. That names the loaded items there whose description, weight or value differs from that on the declaration that brought them. Nothing is refused, and no page mentions it.

## Void a declaration, and issue it again

| Key | On the page Declarations |
|-|-|
| `v`, a reason, then `y` | Void the selected declaration |
| `e` | Fill the form from a void declaration, to issue it again |

A declaration that isn't void is *in force*. Voiding one puts its items back where they were, and can't be undone. If any of them is on a later declaration in force, void that one first. The declaration's file stays, and a notice such as 001-2-air-void.txt is written beside it. The reason is the items' note on the list of items abroad. A crossing with no declaration in force isn't counted there, and leaves nothing behind.

`e` fills the form from all of that crossing's void declarations that haven't been replaced, and asks first if the form has a border, a load or an exception. You get the old border, and each vehicle holds just its old items, by an exception wherever their cases wouldn't take them. If everything that's in a case today was on one of those declarations, and none of it as loose, the case goes in that vehicle, whatever its name. Any other case is loaded if one of them names it. Change what you like, and complete it under the next number. Each new declaration names the old ones that it shares an item with, as in `Replaces 1.1, 1.2`, and those can't be issued again. If you pressed `e` by mistake, `n` on the page Crossing takes it back.

To try it after step 6, Right Right `v` `ferry strike` ⏎ `y` voids 2.1, and `e` `c` `y` issues it again as 3.1.

## What counts as left behind

Crossings take *turns* in the order that they're completed. But one that replaces a declaration, with the same countries and date, shares that declaration's turn.

- An item abroad is left behind when a crossing in force leaves its country on a later date than it came, or on the same date in a later turn.
- `Not on` names the first such crossing. `b` offers the country that the last crossing in force entered. Both go by date, then turn, then number.
- An item's note is the last from a later turn than it came in, by turn and then number, whatever the dates.
- Where an item is, and what can be voided, go by the order of completion.

## Use your own customs list

The customs list is a CSV file in UTF-8, with the columns `number`, `description`, `weight` (kg), `value` and, if you like, `case`. A row's weight and value are for the whole row, so a row of 40 music stands gives those of all 40. A row is one line, so a list is refused if any cell has a line break in it, even in a heading or in a column that isn't used. The list is copied into the tour's folder. From then on its items can be corrected, but none can be added, removed or renumbered.

Other columns are allowed, and aren't used. `new` names them after the totals, and then lists the *loose* items, which are in no case and travel only by an exception. Read these lines before you set out:

    Columns not used: Quantity, Cases, column 7.
    Loose items: 1-2, 4.

A column with a blank heading is named by its place, and is left out if all of its cells are blank too.

## If a change can't be saved

The tour's *record* is the file tour.json in its folder, and is open in one window at a time. A change that can't be saved there is refused. If the message says that it `may have been kept`, the disk failed too late to tell, so try again or reopen the tour to see.

## Limits
- A wrong date can give a wrong mark.
- Sending one item ahead marks all the rest until they travel.
- A page that's issued again has today's packing.
- A record that's replaced during a save is lost.

## What's proved
`stet prove` proves every point in this section, for all inputs. The proofs don't rule out a crash or a hang, and a change that these rules accept is still refused if it can't be saved. They stop short of the keys, the screen and whatever else is under "What's only tested".

**Crossings**
- Each declaration in force takes its items out of the country that they were last recorded in, whatever has been voided. In every completed crossing, an item is in just one vehicle. An edited tour.json that breaks either rule isn't opened.
- An item with an exception goes where that says. Any other goes with its case, and stays if it's loose or its case isn't loaded.
- Loading a case moves no other case. An exception changes no other item's exception, and repacking changes no other item's case.
- Clearing the form leaves it with just its vehicles, and replacing nothing. It changes no completed crossing, no item's details and no packing.
- A form is accepted exactly when it has a border between two countries, something is loaded, and all of that was last recorded in the country being left. Each loaded vehicle then gets one declaration, with exactly its items and their cases. An empty one gets none.

**Voiding and issuing again**
- Every item is where the declarations in force alone would put it.
- A declaration can be voided exactly when it's in force and none of its items is on a later one in force. If a refusal names a later one, it's the last that's in the way.
- Voiding puts the items back in the country that the declaration took them from. It moves no other item, and changes no other declaration, the packing or the form.
- Every void declaration has a notice, with its ranges, total and reason. One in force has none.
- The form can be filled from a declaration exactly when that's void and hasn't been replaced. It's filled from all such declarations of that crossing, and not without asking if it has more than vehicles on it.
- Each of their items is then in a vehicle with its old vehicle's name, and nothing else is loaded. An item gets an exception, with no note, only where its case wouldn't take it to the right place. A case that holds only what one of them had in cases is in that one's vehicle.
- A new declaration replaces exactly those old ones that the form is replacing and that share an item with it.

**Correcting**
- A correction gives its item the new description, weight and value. It changes no other item, no completed crossing, and neither the packing nor the form.
- Once its fields have been read, a correction is accepted exactly when the list's totals wouldn't be too large. One that's refused or canceled leaves the tour in the window as it was.
- A crossing declares each item as it's described, weighed and valued when the crossing is completed. Repacking, completing, voiding and issuing again change none of those.

**Declarations**
- The ranges after `Items` expand to exactly the declared items, each once, even when they fill several lines.
- Each `Case` or `Loose` line has exactly the declared items that are in that case or loose, and every item is on one.
- The total is the count of the declared items and the exact sums of their weights and values. The table has one row for each, as it was declared.
- However the tour goes on, a declaration's page comes out the same, and so does its notice once it has one.

**Items abroad**
- An item counts as abroad exactly when it was last recorded outside the home country. It's in a foreign country exactly when it has entered that country more often than it has left, on declarations in force.
- The list has each such item once, under that country, with ranges, totals and a table as above, and with all of the corrections so far.
- A crossing gets the next turn, unless it replaces a declaration with the same countries and date, and then it gets that one's. Voiding changes no turn.
- An item is marked as left behind exactly when a crossing in force has left its country on a later date than it came, or on the same date in a later turn. So it never misses a crossing that's dated before it came.
- The crossing that an item missed, the crossing that gives its note, and the country where the tour last arrived are chosen as "What counts as left behind" says.
- If a declaration is voided and issued again unchanged, in the same turn, each item is left behind just if it was before, and has the same note.

**Saving**
- No key changes the list that the tour started with. No key changes or removes a completed crossing, in the window or in what's saved, except to void a declaration that's in force.
- The tour in the window changes only once the change is saved. A save that reports a failure may still have reached the disk. It counts as a plain refusal only if nothing was written, or a check afterward found the record as it was.
- A saved tour is never read back with another list, corrections, crossings, packing or form.
- Neither the tour nor its pages are written until tour.json has passed a check that it holds no other tour.
- Writing the pages replaces only still-abroad.txt, and never replaces or removes a declaration or a notice.
- Once the check has passed, the program tries to write still-abroad.txt and every declaration and notice, whatever happens to the others. If any of them fails, the writing counts as failed.
- After a correction, the program tries to write the pages from the corrected tour.

## What's only tested
Nothing in this section is proved. `stet test --scripts` runs the tests.

**The list, the keys and the screen**
- The CSV list is read correctly, and `new` prints what it should.
- Your keys and typing are turned into the right change. That includes matching a typed name, such as `france`, to a known one.
- The screen shows what it should, including its totals, its warnings and its count of items left behind.

**Crossings**
- The right cases stay loaded after repacking.

**Voiding and issuing again**
- A form that's filled by `e` has the right border, and loads the right cases among those that go by name. Each vehicle is a truck or a flight as it was, and none is there twice under two spellings.
- The form remembers what it's replacing while you edit it, and forgets that afterward.

**Declarations, and the other pages**
- The files' names and the pages' titles are right, and so are the lines that give the holder, date, countries, vehicle and `Replaces`.
- Amounts are written as the right digits, and tables are laid out correctly.

**Items abroad**
- Two borders are compared correctly when a turn may be shared.
- A crossing gives the right reason for an item, and `b` offers the country where the tour last arrived.
- Pressing `e`, `c` and `y` issues a declaration again unchanged and in the same turn, and `Not on` then keeps its countries and date.
- The count of crossings, the order of the sections, and the lines `Entered`, `Not on` and `Note` are printed correctly.

**Saving**
- The check after a failed save tells whether the record is as it was, and the message says so. The same goes for `new`.
- A saved tour can be opened again, and by only one window at a time.
- The check before writing notices another tour in tour.json. It misses a file that's replaced just after it.
- A link in place of still-abroad.txt isn't followed.
- A declaration's or a notice's file gets its text. One that differs or isn't in the record is reported, and the screen names the first trouble.
- The pages are also written when you complete a crossing, void a declaration, open the tour or press `w`.

### The main tests
- Random tours are typed at the screen, with up to four vehicles, dates in any order, corrections, and declarations that are voided and issued again. Every word of their pages is compared with a plain model's, and so are the warnings of what stays, leaves early or was corrected.
- At each step of other random tours, each declaration that can be voided is voided and issued again, and no mark or note may change.
- Items are packed in any way, declared, repacked in any way and issued again, and the cases that `e` loads are compared.
- Items are corrected at home and abroad, and the warning has to name just the rows that differ between their entry and exit pages.
- Stray keys are typed in any order, and the screen is compared with the files after each. They're also typed after tour.json has been replaced or cut short, and then no file may change.
- Lists are drawn with open quotes and line breaks, and each has to give one item for each line or be refused. Others are drawn with extra columns, and all that `new` prints is compared.
- Weights and values are drawn from digits, signs and marks, and a field has to read each as the list does.
- Folders, pipes, links and other text are put in place of any of the pages, and each change to the disk is failed in turn. The other pages still have to be written.
- Every kind of change is tried on a full disk, with 12 to 40 rows, and its refusal has to be in sight.
- Every kind of change is tried with each of its calls to the disk failing in turn. A refusal has to say `may have been kept` exactly when the record has changed.
- Completing a crossing, correcting an item and voiding a declaration are tried through kills, power cuts and a failing disk.
- A tour that was saved before there was voiding or correcting opens with its pages unchanged, and can do both.
- The built program takes 5,000 items over 30 borders, corrects those that were left behind, and then voids every declaration.
