"""Times builds of the program side by side, and checks that they print the same.

    python3 bench/load.py FOLDER PROGRAM...

It prints each program's mean time for each command and size in LOADS, over the mix of trains in
KINDS. The table of speeds in README.md comes from it. The trains are written to FOLDER on the first
run, and take about 1 GB.
"""
import os
import random
import subprocess
import sys
import time


def forward(size, rng):
    return rng.sample(range(1, size + 1), size)


def shuffled(size, rng):
    return [-x if rng.getrandbits(1) else x for x in forward(size, rng)]


def nearly_sorted(size, rng):
    row = list(range(1, size + 1))
    for _ in range(5):
        start, end = sorted(rng.sample(range(size + 1), 2))
        row[start:end] = [-x for x in reversed(row[start:end])]
    return row


def side_by_side(blocks):
    row = []
    for block in blocks:
        if row:
            row.append(len(row) + 1)
        offset = len(row)
        row.extend(x + offset for x in block)
    return row


def hurdles(size, rng):
    return side_by_side(rng.choice([(2, 1), (3, 2, 1), (2, 4, 3, 5, 1)]) for _ in range(size * 3 // 13))


def fortress(size, _rng):
    return side_by_side([(2, 4, 3, 5, 1)] * (size // 6 | 1))


def nested(size, _rng):
    depth = size // 3
    closing = [x for k in range(depth - 1, 0, -1) for x in (2 * k + 1, 3 * depth - k)]
    return list(range(2, 2 * depth + 1, 2)) + closing + [1]


KINDS = [shuffled] * 6 + [forward, nearly_sorted, hurdles, fortress, nested]

# Each load has its commands, its number of trains, and their least and greatest size.
LOADS = [
    (["minimum", "hint"], 220, 100_000, 100_000),
    (["solve", "check"], 220, 300, 900),
    (["minimum", "hint"], 11, 10_000_000, 10_000_000),
    (["solve", "check"], 11, 10_000, 10_000),
]


def train_file(folder, number, least, greatest):
    kind = KINDS[number % len(KINDS)]
    path = os.path.join(folder, f"{kind.__name__}.{greatest}.{number}")
    if not os.path.exists(path):
        rng = random.Random(number)
        with open(path, "w") as file:
            file.write(" ".join(map(str, kind(rng.randint(least, greatest), rng))) + "\n")
    return path


def run(program, command, path):
    options = ["--spins-file", path + ".spins"] if command == "check" else []
    with open(path) as train:
        start = time.perf_counter()
        output = subprocess.check_output([program, command, *options], stdin=train)
        return output, time.perf_counter() - start


def main(folder, *programs):
    os.makedirs(folder, exist_ok=True)
    for commands, count, least, greatest in LOADS:
        paths = [train_file(folder, number, least, greatest) for number in range(count)]
        for command in commands:
            totals = [0.0] * len(programs)
            for path in paths:
                outputs, times = zip(*(run(program, command, path) for program in programs))
                assert len(set(outputs)) == 1, f"the programs disagree on {command} < {path}"
                totals = [total + seconds for total, seconds in zip(totals, times)]
                if command == "solve":
                    with open(path + ".spins", "wb") as file:
                        file.write(outputs[0].splitlines()[1])
            means = "".join(f"{1000 * total / count:10.2f} ms" for total in totals)
            print(f"{command:8}{greatest:11,}{means}", flush=True)


main(*sys.argv[1:])
