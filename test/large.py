#!/usr/bin/env python3
"""Takes 5,000 items in 500 cases over 30 borders, which is far more than an orchestra would."""
import time
from pathlib import Path

from driver import new_tour, type_keys

COUNT, BORDERS = 5000, 30
DOWN = "\x1b[B"

rows = [f"{n},Instrument {n},1.001,10.01,Case {n % 500}\n" for n in range(1, COUNT + 1)]
Path("list.csv").write_text("number,description,weight,value,case\n" + "".join(rows))
new_tour("list.csv")

# Each crossing leaves one more item behind, and the last goes home.
keys = "tLorry\r"
for n in range(1, BORDERS + 1):
    country = "UK" if n == BORDERS else f"Country {n}"
    keys += f"b\r{country}\r2027-03-01\rr{2 * n}\r\ra\rcy"

started = time.monotonic()
type_keys(keys, f"Crossing {BORDERS} is complete")
print(f"{BORDERS} crossings took {time.monotonic() - started:.1f} s")

last_file = Path(f"tour/declarations/{BORDERS:03}-1-truck.txt")
last = last_file.read_text()
printed = last.split("\nItems")[1].split("\nTotal")[0]
ends = [part.split("-") for part in printed.split(",")]
declared = [n for part in ends for n in range(int(part[0]), int(part[-1]) + 1)]
assert declared == [n for n in range(1, COUNT + 1) if n % 2 or n > 2 * BORDERS]
assert "4,970 items, 4,974.970 kg, GBP 49,749.70" in last
assert Path("tour/still-abroad.txt").read_text().count("LEFT BEHIND IN") == BORDERS - 1

# The items that were left behind are corrected. The first is at home, and the others were declared.
keys = "\x1b[C" + f"{DOWN}e\x15Mended\r\r\r{DOWN}" * (BORDERS - 1) + "\x1b[C"
started = time.monotonic()
type_keys(keys, f"CUSTOMS DECLARATION {BORDERS}.1")
print(f"{BORDERS - 1} corrections took {time.monotonic() - started:.1f} s")
assert Path("tour/still-abroad.txt").read_text().count("Mended") == BORDERS - 2

last_file.unlink()
started = time.monotonic()
type_keys("\x1b[C\x1b[C", f"CUSTOMS DECLARATION {BORDERS}.1")
print(f"opening it again took {time.monotonic() - started:.1f} s")
assert last_file.read_text() == last

# The whole tour is voided, from the newest declaration back, and the first is issued again.
started = time.monotonic()
type_keys("\x1b[C\x1b[C" + "vstrike\ry\x1b[B" * BORDERS + "ecy", f"Crossing {BORDERS + 1} is complete")
print(f"voiding {BORDERS} declarations and issuing one again took {time.monotonic() - started:.1f} s")
assert last_file.read_text() == last
assert len(list(Path("tour/declarations").glob("*-void.txt"))) == BORDERS
again = Path(f"tour/declarations/{BORDERS + 1:03}-1-truck.txt").read_text()
assert f"Replaces 1.1\n\nItems    1, 3-{COUNT}\n" in again
assert "after 1 crossing\n\nIN Country 1\n" in Path("tour/still-abroad.txt").read_text()

# A mistaken e is taken back, and the tour goes on with an item that was corrected abroad.
started = time.monotonic()
keys = f"\x1b[C\x1b[C{DOWN}eny" + "b\rSpain\r2027-03-02\ra\r" + "\x1b[Ce\x15Changed\r\r\r"
type_keys(keys, "is corrected")
type_keys("", "Corrected since entering Country 1: 1")
type_keys("cy", f"Crossing {BORDERS + 2} is complete")
assert "Replaces" not in Path(f"tour/declarations/{BORDERS + 2:03}-1-truck.txt").read_text()

# That crossing is issued again, after two of its items have been put in a new case.
type_keys("r500 1000\rSpare\r\x1b[C\x1b[Cvsmudged\ryecy", f"Crossing {BORDERS + 3} is complete")
print(f"clearing the form, crossing and issuing that again took {time.monotonic() - started:.1f} s")
assert "Case     Spare: 500, 1000\n" in Path(f"tour/declarations/{BORDERS + 3:03}-1-truck.txt").read_text()
