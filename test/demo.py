#!/usr/bin/env python3
"""Takes the demo list through the tour in README.md, in the built program."""
from pathlib import Path

from driver import new_tour, type_keys

DOWN = "\x1b[B"

new_tour(Path(__file__).resolve().parent.parent / "demo" / "list.csv")
type_keys(f"b\rFrance\r2027-03-01\rtNX21 ORC\rfAF 1281\r2a\rx22\r{DOWN}\r\rcy", "Crossing 1 is complete")
truck = Path("tour/declarations/001-1-truck.txt").read_text()
assert "Items    6-20, 22\nTotal    16 items, 289.580 kg, GBP 341,170.50\n" in truck, truck

type_keys("b\rSpain\r2027-03-04\rr22\rStage\ra\rx13\r\rbeing mended\rcy", "Crossing 2 is complete")
assert Path("tour/declarations/001-1-truck.txt").read_text() == truck

abroad = Path("tour/still-abroad.txt").read_text()
assert """LEFT BEHIND IN France
Entered  crossing 1, UK to France, 2027-03-01
Not on   crossing 2, France to Spain, 2027-03-04
Items    13
Total    1 item, 3.400 kg, GBP 46,000.00
Note     13: being mended
""" in abroad, abroad

type_keys("\x1b[C\x1b[Cvferry strike\ryecy", "Crossing 3 is complete")
assert Path("tour/declarations/002-1-truck-void.txt").read_text().endswith("Reason   ferry strike\n")
again = Path("tour/declarations/003-1-truck.txt").read_text()
assert "Replaces 2.1\n\nItems    1-12, 14-22\n" in again, again

type_keys(f"\x1b[C{DOWN * 17}e\r\x1539.25\r\x1536500\r", "is corrected")
abroad = Path("tour/still-abroad.txt").read_text()
assert "Total    21 items, 334.780 kg, GBP 707,920.50\n" in abroad, abroad
assert Path("tour/declarations/003-1-truck.txt").read_text() == again
