# crossings

A full-screen form for an orchestra's stage manager. It records which instruments and cases cross each border, by truck or by air, writes a declaration for each vehicle, and finds anything that entered a country without being recorded leaving.

## Start a tour

    stet build
    tmp/main new tour --list demo/list.csv --holder "Tyne Sinfonia" --home UK --currency GBP
    tmp/main open tour

The customs list is a CSV file in UTF-8, with the columns `number`, `description`, `weight` (kg), `value` and, if you like, `case`. It's copied into the folder, and is fixed from then on. Every change is saved as you make it.

| Key | On the page Crossing |
|-|-|
| `b` | Enter the border: from, to and the date |
| `t`, `f`, `d` | Add a truck, add a flight, or drop a vehicle |
| `1` to `9`, `0` | Load the selected case in that vehicle, or unload it |
| Space | Move the selected case to the next vehicle |
| `a` | Load all the cases that are still waiting in the country being left |
| `x` | Make an exception: some items stay behind, or go in a vehicle without their case |
| `r` | Repack items into another case, or leave them loose |
| `c`, then `y` | Complete the crossing, and write its pages |

Left and Right go to the pages Items, Declarations and Abroad. Tab moves between panes, `w` writes any missing pages again, and `q` quits.

To try it, type these, with Enter at each ⏎:

1. `b` ⏎ `France` ⏎ `2027-03-01` ⏎ enters the border.
2. `t` `NX21 ORC` ⏎ `f` `AF 1281` ⏎ adds a truck and a flight.
3. `2` puts the violins on the flight, and `a` ⏎ puts the other cases in the truck.
4. `x` `22` ⏎ Down ⏎ ⏎ adds the scores, which are loose, to the truck. `c` `y` completes the crossing.
5. `b` ⏎ `Spain` ⏎ `2027-03-04` ⏎ `r` `22` ⏎ `Stage` ⏎ `a` ⏎ packs the scores and loads everything for Spain.
6. `x` `13` ⏎ ⏎ `being mended` ⏎ `c` `y` leaves without the bassoon.

The declarations are now in tour/declarations/, and tour/still-abroad.txt has this:

    LEFT BEHIND IN France
    Entered  crossing 1, UK to France, 2027-03-01
    Not on   crossing 2, France to Spain, 2027-03-04
    Items    13
    Total    1 item, 3.400 kg, GBP 46,000.00
    Note     13: being mended

Until a crossing takes the bassoon out of France, the form won't declare it from anywhere else. If it did travel and nobody recorded that, enter that crossing now, with its real date and just that item.

## What's proved
- In every completed crossing, each item leaves the country that it was last recorded in, and is in just one vehicle. That holds for a tour read from an edited file too. A crossing of listed items between two countries that keeps these rules is always accepted.
- Each item that the form assigns to a vehicle is declared in that vehicle, and no others are declared. Working out the vehicle from the cases and exceptions is only tested.
- The text of the ranges, such as `1-5, 8`, expands to exactly the numbers that it was made from. Handing it a declaration's numbers, and wrapping it on the page, are only tested.
- Neither repacking nor any other operation on a tour changes the customs list or the record of a completed crossing. That the files stay the same is only tested.
- An item counts as abroad exactly when its last record isn't at home, and it's placed in a foreign country exactly when it has entered it more often than it has left. Grouping those items on the page, and marking them as left behind, are only tested.

## What's only tested
The totals, reading the CSV, the screen and saving. Random tours are typed at the screen, and their pages are compared with a plain model's. Completing a crossing is tried through kills, power cuts and a failing disk. The built program takes 5,000 items over 30 borders.
