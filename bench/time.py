"""Times built programs on a shelf that shelf.py wrote, and checks that they all print the same.

    python3 bench/time.py FOLDER PROGRAM...

Each time is the best of a few runs, with the listing and the report going to files.
"""
import hashlib
import subprocess
import sys
import tempfile
import time
from pathlib import Path


def run(program, magazine, folder):
    """Returns the seconds, the peak megabytes, and a digest of all that the program printed."""
    arguments = ["-r", f"{magazine}.recipe", "-l", f"{magazine}.table", f"{magazine}.scan"]
    listing, report, peak = folder / "listing", folder / "report", folder / "peak"
    with open(listing, "wb") as out, open(report, "wb") as err:
        start = time.monotonic()
        command = ["/usr/bin/time", "-q", "-f", "%M", "-o", peak, program, *arguments]
        code = subprocess.run(command, stdout=out, stderr=err).returncode
        seconds = time.monotonic() - start

    digest = hashlib.sha1(bytes([code]) + listing.read_bytes() + report.read_bytes()).digest()
    listing.unlink()
    report.unlink()
    return seconds, int(peak.read_text()) / 1024, digest


with tempfile.TemporaryDirectory() as scratch:
    for scan in sorted(Path(sys.argv[1]).glob("*.scan")):
        digests, row = set(), f"{scan.stem:12}"
        for program in sys.argv[2:]:
            runs = []
            while len(runs) < 9 and sum(seconds for seconds, _, _ in runs) < 1.5:
                runs.append(run(program, scan.with_suffix(""), Path(scratch)))
            digests.update(digest for _, _, digest in runs)
            row += "{:9.3f} s {:6.1f} MB".format(*min(runs)[:2])
        print(row, "" if len(digests) == 1 else "DIFFERENT OUTPUT", flush=True)
