#!/usr/bin/env python3
"""Runs the built program on a shelf of magazines, and on the inputs that search hardest.

The checksums here are Python's own. Pass a number of pages to change the size of the shelf.
"""
import binascii
import os
import random
import re
import subprocess
import sys
import time
from pathlib import Path

sys.dont_write_bytecode = True
sys.path.insert(0, str(Path(__file__).parent / "../bench"))
from shelf import MAGAZINES, weighted_sum, write_magazine

EXAMPLE_RECIPE = (Path(__file__).parent / "../example/recipe.txt").read_text()
EXAMPLE_TABLE = (Path(__file__).parent / "../example/lookalikes.txt").read_text()
RECIPE = "line crc bits 16 polynomial 0x1021\npage sum modulus 1048573 multiplier 31"
MISREADINGS = {"0": "O", "O": "0", "1": "l", "I": "l", "5": "S", "8": "B", "m": "rn", ":": ";"}
ANY_COST = ["--max-cost", str(2**63 - 1)]
STATEMENTS = ["FOR I=1 TO %d", "GOSUB %d", "S=S+SIN(I)*.%d", 'PRINT "time";T-%d', "IF B>%d THEN STOP"]

rng = random.Random(1981)


def line_checksum(text):
    return "%04X" % binascii.crc_hqx(text.encode(), 0)


def page_total(texts):
    total = 0
    for text in texts:
        share = 0
        for byte in text.encode():
            share = (share * 31 + byte) % 1048573
        total += share
    return "TOTAL %05X" % (total % 1048573)


def program_line(number, statements):
    return f"{number} " + ": ".join(rng.choice(STATEMENTS) % rng.randrange(9999) for _ in range(statements))


def misread(text, mistakes):
    chars = list(text)
    places = [at for at, char in enumerate(chars) if char in MISREADINGS]
    for at in rng.sample(places, min(mistakes, len(places))):
        chars[at] = MISREADINGS[chars[at]]
    return "".join(chars)


def mend(name, recipe, table, scan, options=()):
    """Returns the lines of the repaired listing, and the indexes of those that are flagged."""
    Path(f"{name}.recipe").write_text(recipe)
    Path(f"{name}.table").write_text(table)
    Path(f"{name}.scan").write_text("\n".join(scan))
    command = [os.environ["PROGRAM"], "-r", f"{name}.recipe", "-l", f"{name}.table", f"{name}.scan"]
    start = time.monotonic()
    run = subprocess.run([*command, *options], capture_output=True, text=True, timeout=60)
    print(f"{name}: {time.monotonic() - start:.2f} s, {run.stderr.splitlines()[-1]}")

    flagged = {int(number) - 1 for number in re.findall(r"^line (\d+): CHECK", run.stderr, re.M)}
    lines = run.stdout.split("\n")
    assert run.returncode == (1 if flagged else 0) and len(lines) == len(scan)
    return lines, flagged


def shelf(pages):
    printed, scan = [], []
    for _ in range(pages):
        texts = [program_line(10 * number, rng.randint(1, 4)) for number in range(1, 51)]
        for text in texts:
            mistakes = rng.choices([0, 1, 2, 3], [75, 18, 5, 2])[0]
            printed.append(f"{line_checksum(text)} {text}")
            scan.append(f"{line_checksum(text)} {misread(text, mistakes)}")
        printed.append(page_total(texts))
        scan.append(printed[-1])

    lines, flagged = mend("shelf", RECIPE, EXAMPLE_TABLE, scan)
    for index, line in enumerate(lines):
        assert line == (scan if index in flagged else printed)[index], f"line {index + 1}: {line}"
    assert len(flagged) < 0.02 * sum(a != b for a, b in zip(printed, scan))


def monthly_shelf(pages, page_lines, mistakes_in):
    """Returns pages under the example's recipe, as they were printed and as they were scanned."""
    _, _, short_checksum = weighted_sum(251, 3)
    printed, scan = [], []
    for _ in range(pages):
        texts = [program_line(10 * number, rng.randint(1, 2)) for number in range(1, page_lines + 1)]
        counted = [text.replace(" ", "") for text in texts]
        for text, checksum in zip(texts, map(short_checksum, counted)):
            printed.append(f"{checksum:02X} {text}")
            scan.append(f"{checksum:02X} {misread(text, mistakes_in(text))}")
        printed.append("TOTAL %04X" % (sum(binascii.crc_hqx(text.encode(), 0) for text in counted) % 65536))
        scan.append(printed[-1])
    return printed, scan


def shelf_with_slack(pages):
    # Under the example's short line checksum, a wrong repair is often the cheapest.
    printed, scan = monthly_shelf(pages, 50, lambda _: rng.choices([0, 1, 2, 3], [75, 18, 5, 2])[0])

    def pages_of(lines):
        return [lines[first : first + 51] for first in range(0, len(lines), 51)]

    without, flagged = mend("no-slack", EXAMPLE_RECIPE, EXAMPLE_TABLE, scan)
    missed = {index // 51 for index in flagged if index % 51 == 50}
    for slack in [3, 2**63 - 1]:
        lines, flagged = mend(f"slack-{slack}", EXAMPLE_RECIPE, EXAMPLE_TABLE, scan, ["--slack", str(slack), *ANY_COST])
        right = wrong = 0
        for page, (mended, before, true) in enumerate(zip(*map(pages_of, [lines, without, printed]))):
            if page not in missed or 51 * page + 50 in flagged:
                assert mended == before, f"page {page + 1}"
            elif all(line == true[at] or 51 * page + at in flagged for at, line in enumerate(mended)):
                right += 1
            else:
                wrong += 1
        print(f"  of {len(missed)} pages that missed their totals, {right} are right now, and {wrong} wrong")
        assert right > len(missed) / 2 and wrong <= len(missed) / 100


def dirty_shelf(pages):
    # However badly it's scanned, hardly a page may get a wrong repair. Nothing here counts tries.
    for share in [0.02, 0.1, 0.3]:
        printed, scan = monthly_shelf(
            pages, 20, lambda text: sum(rng.random() < share for char in text if char in MISREADINGS)
        )
        lines, _ = mend(f"dirty-{share}", EXAMPLE_RECIPE, EXAMPLE_TABLE, scan)
        wrong = {index // 21 for index, line in enumerate(lines) if line not in (scan[index], printed[index])}
        assert len(wrong) <= pages / 100, f"{len(wrong)} of {pages} pages got wrong repairs"


def shelf_with_headings(pages):
    # The running heads are all through the shelf, so the line numbers have to hold across batches.
    write_magazine(rng, "headed", *MAGAZINES["sum251"][:2], pages)
    deleted = Path("headed.scan").read_text().splitlines(keepends=True)
    scan, numbers, notices = [], [], []
    for line in deleted:
        if rng.randrange(50) == 0:
            scan.append(f"Page {len(scan)} BENCHMARK MONTHLY\n")
            notices.append(f"line {len(scan)}: heading left out: {scan[-1][:-1]}")
        scan.append(line)
        numbers.append(len(scan))

    def run(lines, *options):
        command = [os.environ["PROGRAM"], "-r", "headed.recipe", "-l", "headed.table", "--slack", "2", *options, "-"]
        return subprocess.run(command, input="".join(lines), capture_output=True, text=True, timeout=60)

    def renumbered(match):
        return re.sub(r"\d+", lambda number: str(numbers[int(number[0]) - 1]), match[0])

    mended, by_hand = run(scan, "--heading", "BENCHMARK MONTHLY"), run(deleted)
    assert mended.returncode == by_hand.returncode == 1 and mended.stdout == by_hand.stdout
    report = mended.stderr.splitlines()
    assert [line for line in report if "heading left out" in line] == notices
    expected = re.sub(r"^line \d+|until lines? [\d, ]+", renumbered, by_hand.stderr, flags=re.M)
    assert [line for line in report if "heading left out" not in line] == expected.splitlines()
    print(f"headed: {len(notices)} headings left out, {report[-1]}")


def long_line():
    text = program_line(10, 600)
    line = f"{line_checksum(text)} {text}"
    scan = [f"{line_checksum(text)} {misread(text, 2)}", page_total([text])]
    assert mend("long-line", RECIPE, EXAMPLE_TABLE, scan) == ([line, scan[1]], set())


def every_state():
    # These confusions all keep the checksum even, so the search runs through all that it can reach.
    table = 'a c\na e 2\nb d\nb "" 3\n"" f 5'
    scan = ["00001 " + "ab" * 40]
    assert mend("every-state", "line sum modulus 1048576 multiplier 31", table, scan, ANY_COST) == (scan, {0})


def page_of_ties():
    texts = [f"{number} {rng.choice(['O0', '0O'])}" for number in range(2000)]
    scan = ["%02X %sOO" % (sum(text.encode()) % 256, text[:-2]) for text in texts] + [page_total(texts)]
    recipe = "line sum modulus 256\npage sum modulus 1048573 multiplier 31"
    assert mend("page-of-ties", recipe, "O 0", scan) == (scan, set(range(2001)))


def on_any_number_of_cores():
    # The cores share the input, their spare tables and the output. Hard lines make them finish out of turn.
    for name, (line, page, share) in MAGAZINES.items():
        write_magazine(rng, name, line, page, int(200 * share))
        command = [os.environ["PROGRAM"], "-r", f"{name}.recipe", "-l", f"{name}.table", f"{name}.scan"]
        for options in [[], ANY_COST, ["--slack", "3"]]:
            alone, together = [
                subprocess.run(
                    command + options, capture_output=True, timeout=60, env={**os.environ, "STET_CORES": cores}
                )
                for cores in ["1", "4"]
            ]
            assert alone.returncode == together.returncode == 1, name
            assert alone.stdout == together.stdout and alone.stderr == together.stderr, name


long_line()
every_state()
page_of_ties()
on_any_number_of_cores()
shelf(int(sys.argv[1]) if sys.argv[1:] else 2000)
shelf_with_slack(int(sys.argv[1]) if sys.argv[1:] else 2000)
shelf_with_headings(int(sys.argv[1]) if sys.argv[1:] else 2000)
dirty_shelf(int(sys.argv[1]) if sys.argv[1:] else 2000)
