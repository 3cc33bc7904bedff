# Notes

## Open questions
- **Can a completed crossing be withdrawn,** as when a flight is canceled? The spec doesn't say. Here it's final, and the form asks before it completes one.
- **Is there an official layout for a declaration?** The spec names none. Here it's a plain text page, with what the vouchers of a carnet ask for.

## Rules that must always hold
1. An item leaves only the country that it was last recorded in.
2. An item travels in one vehicle at a time.
3. The ranges on a declaration expand to exactly the items that it declares, and its totals are theirs.
4. A completed declaration never changes, whatever is repacked later.
5. Whatever entered a foreign country and wasn't recorded leaving is on the list of items still abroad, and nothing else is.
6. What the screen shows as entered is saved.
