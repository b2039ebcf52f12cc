#!/usr/bin/env python3
"""Times buy on 500 ingredients with 10 offers each, with the largest needs.

Every offer can be used and none covers a need in 20 cases, so every pair of offers is tried.
"""

import os
import resource
import subprocess
from pathlib import Path

MAX_CPU_SECONDS = 5  # It takes about one, but the gate may have a slower machine.
foods = [f"food{number}" for number in range(500)]
units = ["lb", "floz", "ct", "kg", "gal"]


def save(name, header, rows):
    Path(name).write_text("\n".join([header, *rows]))


save("ingredients", "ingredient,unit,density,piece_weight,yield_percent", (f"{f},l,0.91,95-125g,62.5" for f in foods))
offers = (f"{f},s{n},{n + 1}x{n + 2}-{n + 13}{units[n % 5]},{n * 7 + 3}.99" for f in foods for n in range(10))
save("offers", "ingredient,supplier,pack,price", offers)
save("needs", "ingredient,need", (f"{f},9000000000000{unit}" for f in foods for unit in units))
save("stock", "ingredient,have", (f"{f},3x7{unit}" for f in foods for unit in units))

command = [os.environ["PROGRAM"], "buy", "ingredients", "offers", "needs", "--stock", "stock"]
ran = subprocess.run(command, capture_output=True, encoding="utf-8", check=True)
assert len(ran.stdout.split("\n\n")[0].splitlines()) == 1 + len(foods)

usage = resource.getrusage(resource.RUSAGE_CHILDREN)
seconds = usage.ru_utime + usage.ru_stime
print(f"buy took {seconds:.1f} s")
assert seconds < MAX_CPU_SECONDS
