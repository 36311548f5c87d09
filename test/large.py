#!/usr/bin/env python3
"""Runs the built program on books far larger, and more lopsided, than a yard's."""
import csv
import os
import random
import subprocess
import time

HEADERS = {
    "vehicles": "vehicle,from,to",
    "parts": "part,description",
    "fits": "part,fit,vehicle,from,to",
    "replacements": "part,relation,other,vehicle,from,to",
    "kits": "kit,part,quantity",
    "stock": "part,count",
}


def rows_of(name, file):
    with open(f"{name}-out/{file}", newline="") as text:
        return list(csv.DictReader(text))


def remodel(name, part_count, **sheets):
    """Runs the program, checks the stock, and returns the number of families."""
    counts = {f"P{part}": part % 17 for part in range(part_count)}
    sheets["vehicles"] = [f"V{vehicle},1990,2027" for vehicle in range(60)]
    sheets["parts"] = [f"{part},A part" for part in counts]
    sheets["stock"] = [f"{part},{count}" for part, count in counts.items()]
    os.mkdir(name)
    for sheet, header in HEADERS.items():
        with open(f"{name}/{sheet}.csv", "w") as file:
            file.write("\n".join([header, *sheets.get(sheet, [])]))

    start = time.monotonic()
    subprocess.run([os.environ["PROGRAM"], name, f"{name}-out"], check=True, timeout=120)
    print(f"{name}: {time.monotonic() - start:.1f} s")

    stock = rows_of(name, "opening_stock.csv")
    assert sorted((row["part"], int(row["count"])) for row in stock) == sorted(counts.items())
    return len({row["family"] for row in stock})


def retype(name):
    """Punctuates every number in a remodeled book's rows, and checks that no result changes."""
    os.mkdir(f"{name}-typed")
    for sheet in HEADERS:
        with open(f"{name}/{sheet}.csv") as file:
            text = file.read()
        with open(f"{name}-typed/{sheet}.csv", "w") as file:
            file.write(text if sheet == "parts" else text.replace("P", "/p - ."))

    start = time.monotonic()
    command = [os.environ["PROGRAM"], f"{name}-typed", f"{name}-typed-out"]
    subprocess.run(command, check=True, timeout=120)
    print(f"{name}, retyped: {time.monotonic() - start:.1f} s")
    subprocess.run(["diff", "-rq", f"{name}-out", f"{name}-typed-out"], check=True)


def revise(name, **sheets):
    """Puts these rows first in a remodeled book, goes on from it, and returns the changes."""
    for sheet, rows in sheets.items():
        with open(f"{name}/{sheet}.csv") as file:
            header, *rest = file.read().splitlines()
        with open(f"{name}/{sheet}.csv", "w") as file:
            file.write("\n".join([header, *rows, *rest]))

    start = time.monotonic()
    command = [os.environ["PROGRAM"], name, f"{name}-next", "--since", f"{name}-out"]
    printed = subprocess.run(command, check=True, timeout=120, stdout=subprocess.PIPE, text=True)
    print(f"{name}, revised: {time.monotonic() - start:.1f} s")

    with open(f"{name}-next/changes.txt") as text:
        changes = text.read().splitlines()
    assert printed.stdout.splitlines()[4:] == [f"Changes:        {len(changes)}", *changes]
    return changes


def wide_book():
    """Each five parts are an original, its copy, two later numbers and a kit."""
    rng = random.Random(1)
    fits, replacements, kits = [], [], []
    for first in range(0, 100_000, 5):
        original, copy, later, latest, kit = (f"P{first + i}" for i in range(5))
        for vehicle in rng.sample(range(60), 3):
            year = rng.randint(1990, 2012)
            fits.append(f"{original},fits,V{vehicle},{year},{year + rng.randint(5, 15)}")
        fits.append(f"{latest},does not fit,V{vehicle},{year + 2},{year + 3}")
        replacements += [
            f"{copy},same as,{original},,,",
            f"{later},replaces,{original},,,",
            f"{latest},replaces,{later},,,",
            f"{kit},replaces,{later},,,",
        ]
        kits.append(f"{kit},{later},2")
    assert remodel("wide", 100_000, fits=fits, replacements=replacements, kits=kits) == 80_000
    retype("wide")
    changes = revise("wide", parts=["New,"], stock=[f"P{part},1" for part in range(100_000)])
    recounts = [f"Recount P{part} from {part % 17} to {part % 17 + 1}" for part in range(100_000)]
    assert changes == ["Add New to F80001, 0 in stock", *recounts]


def lopsided_books():
    fits = ["P0,fits,V0,,"]
    copies = [f"P{part},same as,P0,,," for part in range(1, 50_000)]
    assert remodel("copies", 50_000, fits=fits, replacements=copies) == 1

    # With no vehicle left, the family splits into 50,000 that all bore its code.
    changes = revise("copies", fits=["P0,does not fit,V0,,"])
    assert len(changes) == 50_000 and changes[-1] == "F0001 loses V0 1990-2027"
    assert not any(line.startswith("Move P16 ") for line in changes)

    nested = [f"P{part},P{part + 1},1000" for part in range(49_999)]
    assert remodel("nested", 50_000, fits=fits, kits=nested) == 50_000

    # Every part is listed again, with a hyphen.
    revise("nested", parts=[f"P-{part}," for part in range(50_000)])
    with open("nested-next/queries.txt") as text:
        assert text.read().count("but they're kept as two parts") == 50_000

    # Every one of those kits would borrow from P0, and the innermost part fits only some years.
    borrowing = [f"P{part},replaces,P0,,," for part in range(1, 49_999)]
    narrower = [*fits, "P49999,fits,V0,2010,"]
    remodel("narrowed", 50_000, fits=narrower, replacements=borrowing, kits=nested[1:])
    years = [row["from"] for row in rows_of("narrowed", "family_vehicles.csv")]
    assert years == ["1990"] + ["2010"] * 49_999

    # Each of them is offered for P0, and all but the outermost are packed in another.
    with open("narrowed-out/mechanics_list.txt") as text:
        assert text.read().count("also packed in kits") == len(borrowing) - 1
    changes = revise("narrowed", fits=["P49999,fits,V0,2000,"])
    assert changes == [f"F{code:04} gains V0 2000-2009" for code in range(2, 50_001)]

    chain = [f"P{part + 1},replaces,P{part},,," for part in range(499)]
    assert remodel("chain", 500, fits=fits, replacements=chain) == 500
    with open("chain-out/mechanics_list.txt") as text:
        assert text.read().count("one way only") == 500 * 499 // 2


wide_book()
lopsided_books()
