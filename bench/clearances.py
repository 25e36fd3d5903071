"""Writes a survey of clearances for the large site: python3 bench/clearances.py FOLDER

correcting.survey has the rounds and parts of site.survey. Each part's clearance is off by about as
much as its place is there.
"""
import random
import sys

folder = sys.argv[1]
rng = random.Random(4)
with open(f"{folder}/beside.model") as model:
    planned = {words[1]: float(words[9]) for words in map(str.split, model) if words[0] == "part"}

with open(f"{folder}/site.survey") as survey, open(f"{folder}/correcting.survey", "w") as file:
    for line in survey:
        if line != "\n":
            name = line.split()[1]
            error = 5 if rng.random() < 0.9 else 100
            line = f"clearance {name} {abs(planned[name] + rng.uniform(-error, error)):.1f}\n"
        file.write(line)
