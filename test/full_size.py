#!/usr/bin/env python3
# Runs the built program over real sockets, on a thousand entries whose verdicts are known.
import csv
import itertools
import os
import pathlib
import re
import subprocess
import sys
import time

sys.dont_write_bytecode = True
sys.path.insert(0, str(pathlib.Path(__file__).resolve().parent.parent / "demo"))
import catalogs

held = {"national": [], "publishers": []}
numbers = itertools.count(1)
entries, expected = [], []


def book(title, author, published, *links, catalog="national", isbn=None):
    n = next(numbers)
    digits = f"978{n:09}"
    check = -sum(int(digit) * (3 if at % 2 else 1) for at, digit in enumerate(digits)) % 10
    record = {
        "id": f"r/{n} &?",  # Ids and names have to survive being put in a URL.
        "isbn": isbn or f"{digits}{check}",
        "title": title,
        "authors": [author],
        "published": published,
        "links": [{"relation": relation, field: other[field]} for relation, field, other in links],
    }
    held[catalog].append(record)
    return record


def enter(record, verdict, deciding):
    entries.append([record["title"], record["authors"][0], record["isbn"]])
    expected.append((len(entries) + 1, verdict, deciding["isbn"]))


def name(n):
    return "Zoë & " + "".join(chr(ord("a") + int(digit)) for digit in str(n))


for n in range(1000):
    author = name(n)
    new = book("Salt", author, "2026-03")  # Every entry has the same title.
    if n % 5 == 0:
        enter(new, "ELIGIBLE", new)
    elif n % 5 == 1:
        old = book("Brine", author, "1998", ("retitled", "isbn", new), catalog="publishers")
        enter(new, "INELIGIBLE", old)
    elif n % 5 == 2:
        book("Salt", author, "2025-12", catalog="publishers", isbn=new["isbn"])
        enter(new, "DOUBTFUL", new)
    elif n % 5 == 3:
        enter(new, "DOUBTFUL", book("Salt", author, "2001"))
    else:
        enter(new, "INELIGIBLE", book("Tales", author, "2020", ("contains", "id", new)))

# Twenty new books by an author who has thousands of others.
for n in range(5000):
    book(f"Romance {n}", "Prolific Pen", "1990")
for n in range(20):
    new = book(f"New Romance {n}", "Prolific Pen", "2026")
    enter(new, "ELIGIBLE", new)

# A classic with two thousand editions.
first = book("Emma", "Jane Austen", "1815")
for n in range(2000):
    last = book("Emma", "Jane Austen", "2026", ("reissue", "id", first))
enter(last, "INELIGIBLE", first)

# A chain in which each link can only be found from the one before.
first = last = book("Echo 0", name(5000), "1900")
for n in range(1, 200):
    last = book(f"Echo {n}", name(5000 + n), "2026", ("translation", "id", last))
enter(last, "INELIGIBLE", first)

with open("entries.csv", "w", newline="", encoding="utf-8") as file:
    csv.writer(file).writerows([["title", "author", "isbn"], *entries])

settings, calls = catalogs.serve(held, int(os.environ["PORT"]))
started = time.monotonic()
report = subprocess.run(
    [os.environ["PROGRAM"], "entries.csv", "--period", "2026"],
    env={**os.environ, **settings}, check=True, stdout=subprocess.PIPE, encoding="utf-8",
).stdout
print(f"{len(entries)} entries took {len(calls)} calls and {time.monotonic() - started:.1f} s")

listed = []
for line in report.splitlines():
    if match := re.fullmatch(r"([A-Z]+) \(\d+\)", line):
        verdict = match[1]
    elif match := re.match(r"Row (\d+):", line):
        row = int(match[1])
    elif match := re.fullmatch(r"  Deciding edition: .*ISBN (\d+)", line):
        listed.append((row, verdict, match[1]))

assert sorted(listed) == expected, sorted(set(listed) ^ set(expected))[:10]
assert max(calls.values()) == 1, calls.most_common(3)
