"""Writes a shelf of scanned magazines, to time and test the program on.

    python3 bench/shelf.py FOLDER [PAGES] [SEED]

Each of the MAGAZINES gets NAME.recipe, NAME.table and NAME.scan in the folder. A page has 50
lines of BASIC, and a quarter of the lines have one to three mistakes.
"""
import random
import sys
from pathlib import Path

# What the scanner saw, what was meant, and the cost. Every table has these few.
RESIZING = [("rn", "m", 2), ("cl", "d", 3), ("'", "", 2), (".", "", 3), ("", ".", 4), ("", " ", 3)]
REPLACING = [
    ("O", "0", 1), ("0", "O", 1), ("l", "1", 1), ("l", "I", 1), ("I", "1", 1), ("1", "I", 1),
    ("S", "5", 1), ("5", "S", 2), ("B", "8", 1), ("8", "B", 2), ("Z", "2", 2), ("2", "Z", 2),
    ("G", "6", 2), ("6", "G", 2), (":", ";", 2), (";", ":", 2), (".", ",", 2), (",", ".", 2),
    ("-", "=", 3), ("D", "O", 3), ("O", "D", 3), ("Q", "O", 3), ("C", "(", 3), ("F", "E", 3),
    ("E", "F", 4), ("P", "R", 3), ("U", "V", 3), ("7", "T", 3), ("A", "4", 4), ("H", "N", 4),
    ("S", "$", 2), ("t", "+", 3), ("x", "*", 2), ("3", "8", 4),
]
STATEMENTS = [
    "FOR I=1 TO {n}", "NEXT I", "GOSUB {n}0", "GOTO {n}0", "S=S+SIN(I)*.{n}", "RETURN",
    'PRINT "time";T-{n}', "IF B>{n} THEN {m}0", "DIM A({n}),B$({m})", "POKE {n},{m}",
    "DATA {n},{m},{n}", "REM add the sums", "LET X=INT(RND(1)*{m})", 'INPUT "Name";N$',
    "V(J)=V(J-1)/{m}", "K=K+1",
]


def weighted_sum(modulus, multiplier=1):
    def checksum(text):
        state = 0
        for byte in text.encode():
            state = (state * multiplier + byte) % modulus
        return state

    return f"sum modulus {modulus} multiplier {multiplier}", modulus, checksum


def fletcher(modulus):
    def checksum(text):
        high = low = 0
        for byte in text.encode():
            low = (low + byte) % modulus
            high = (high + low) % modulus
        return high << 8 | low

    return f"fletcher modulus {modulus}", 1 << 16, checksum


def crc(bits, polynomial):
    terms = []
    for byte in range(256):
        state = byte << (bits - 8)
        for _ in range(8):
            state = state << 1 ^ (polynomial | 1 << bits if state >> (bits - 1) else 0)
        terms.append(state)

    def checksum(text):
        state = 0
        for byte in text.encode():
            state = (state << 8) % (1 << bits) ^ terms[state >> (bits - 8) ^ byte]
        return state

    return f"crc bits {bits} polynomial {polynomial}", 1 << bits, checksum


# Each magazine's line checksum, its page checksum, and its pages as a share of the shelf's.
MAGAZINES = {
    "sum256": (weighted_sum(256), crc(16, 0x1021), 1),
    "sum251": (weighted_sum(251, 3), weighted_sum(1048573, 31), 1),
    "crc16": (crc(16, 0x1021), weighted_sum(1048573, 31), 1),
    "fletcher": (fletcher(255), crc(18, 0x23979), 1),
    "crc20": (crc(20, 0xC1ACF), fletcher(255), 0.1),
}


def program_line(rng, number):
    size = 15 + int(65 * rng.random() ** 2.6)
    text = f"{number} "
    while len(text) < size:
        text += rng.choice(STATEMENTS).format(n=rng.randrange(999), m=rng.randrange(99)) + ": "
    return text[: min(size + 5, 80)].rstrip(": ").ljust(15, "0")


def misread(rng, table, text, mistakes):
    """Makes cheap mistakes more often than dear ones, and one in twenty that isn't in the table."""
    pieces = list(text)
    for _ in range(mistakes):
        at = rng.randrange(len(pieces))
        if rng.random() < 0.05:
            pieces[at] = rng.choice("#%&?@JKWXYaeo")
            continue
        rows = [row for row in table if row[1] == "" or row[1] in pieces]
        seen, meant, _ = rng.choices(rows, [1 / cost**2 for _, _, cost in rows])[0]
        if meant == "":
            pieces[at] += seen
        else:
            pieces[rng.choice([i for i, piece in enumerate(pieces) if piece == meant])] = seen
    return "".join(pieces)


def scanned_checksum(rng, table, number, limit):
    printed = "%0*X" % (len("%X" % (limit - 1)), number)
    return misread(rng, table, printed, 1) if rng.random() < 0.012 * len(printed) else printed


def write_magazine(rng, path, line, page, pages):
    table = RESIZING + REPLACING[:10] + rng.sample(REPLACING[10:], rng.randint(4, 24))
    (line_recipe, line_range, line_checksum), (page_recipe, page_range, page_checksum) = line, page
    scan = []
    for _ in range(pages):
        texts = [program_line(rng, 10 * number) for number in range(1, 51)]
        for text in texts:
            if rng.random() < 0.01:
                scan.append("[ok] %X %s" % (line_checksum(text), text))
                continue
            mistakes = rng.randint(1, 3) if rng.random() < 0.25 else 0
            printed = scanned_checksum(rng, table, line_checksum(text), line_range)
            scan.append(f"{printed} {misread(rng, table, text, mistakes)}")
        total = sum(map(page_checksum, texts)) % page_range
        scan.append("TOTAL " + scanned_checksum(rng, table, total, page_range))

    Path(f"{path}.recipe").write_text(f"line {line_recipe}\npage {page_recipe}\n")
    Path(f"{path}.table").write_text("".join('"%s" "%s" %d\n' % row for row in table))
    Path(f"{path}.scan").write_text("\n".join(scan) + "\n")


if __name__ == "__main__":
    folder = Path(sys.argv[1])
    pages = int(sys.argv[2]) if sys.argv[2:] else 2000
    rng = random.Random(int(sys.argv[3]) if sys.argv[3:] else 1981)
    folder.mkdir(parents=True, exist_ok=True)
    for name, (line, page, share) in MAGAZINES.items():
        write_magazine(rng, folder / name, line, page, max(1, int(pages * share)))
