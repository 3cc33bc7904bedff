#!/usr/bin/env python3
"""Puts what a fake disk can't show in place of an old declaration, and crosses the next border."""
import os
from pathlib import Path

from driver import new_tour, type_keys

FIRST = Path("tour/declarations/001-1-truck.txt")


def cross_despite_it(number, country):
    type_keys(f"b\r{country}\r2027-03-04\ra\rcy", f"Crossing {number} is complete")
    assert "Items    1-21\n" in Path(f"tour/declarations/{number:03}-1-truck.txt").read_text()
    assert f"\nIN {country}\n" in Path("tour/still-abroad.txt").read_text()
    type_keys("", FIRST.name)


new_tour(Path(__file__).resolve().parent.parent / "demo" / "list.csv")
type_keys("b\rFrance\r2027-03-01\rtLorry\ra\rcy", "Crossing 1 is complete")

# The program's limits deny a link that leaves the tour's folder.
FIRST.rename("elsewhere.txt")
FIRST.symlink_to("../../elsewhere.txt")
cross_despite_it(2, "Spain")
assert os.readlink(FIRST) == "../../elsewhere.txt"

# This file is all one hole, so it takes no room on the disk, but it wouldn't fit in memory.
FIRST.unlink()
with FIRST.open("w") as huge:
    huge.truncate(1 << 35)
cross_despite_it(3, "Portugal")
assert FIRST.stat().st_size == 1 << 35
FIRST.unlink()
