#!/usr/bin/env python3
"""Takes the demo list through the built program."""
from pathlib import Path

from driver import new_tour, type_keys

new_tour(Path(__file__).resolve().parent.parent / "demo" / "list.csv")
type_keys("\x1b[C", "Vuillaume")
