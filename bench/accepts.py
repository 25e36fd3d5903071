"""Writes sign-offs for the large site: python3 bench/accepts.py FOLDER < REPORT

REPORT is what the program prints for the site's model alone. It writes site.accept, with tolerances
and 100,000 sign-offs, and accepting.survey, which adds five decisions to each of site.survey's rounds.
"""
import random
import re
import sys

folder = sys.argv[1]
rng = random.Random(3)
clashes = re.findall(r"(\S+) \(\S+\) and (\S+) \(\S+\): (\S+) mm (deep|apart)", sys.stdin.read())


def sign_off(clash):
    return f"accept {' '.join(clash)}\n"


with open(f"{folder}/site.accept", "w") as file:
    file.write("tolerance 5\ntolerance fixings concrete 10\ntolerance power water 0\n")
    file.writelines(map(sign_off, rng.sample(clashes, min(100_000, len(clashes)))))

with open(f"{folder}/site.survey") as survey, open(f"{folder}/accepting.survey", "w") as file:
    for line in survey:
        if line == "\n":
            file.writelines(map(sign_off, rng.sample(clashes, 4)))
            file.write(f"revoke {' '.join(rng.choice(clashes)[:2])}\n")
        file.write(line)
