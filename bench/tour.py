"""Makes a tour of 20 theaters, and times builds of sightlines on it.

    python3 bench/tour.py FOLDER PROGRAM...

Each program runs once for each theater, adjusting the curtains, printing the report to a file and
drawing the map. The programs have to agree on every byte. Set ROUNDS to run the tour more often, and
ACTS to give the ballet that many acts, each with 2,000 points of its own. Set PAIRS to hang
the legs in pairs, and EVEN as well to run with --even.
"""
import hashlib
import os
import random
import subprocess
import sys
import time

THEATERS = 20


def row(*cells):
    return ",".join(f"{cell:.3f}" if isinstance(cell, float) else str(cell) for cell in cells) + "\n"


def ballet():
    rng = random.Random(0)
    acts = int(os.environ.get("ACTS", 0))
    for act in range(acts or 1):
        if acts:
            yield row("act", f"Act {act + 1}")
        for number in range(2000):
            part, low, high = rng.choice([("feet", 0.03, 0.2), ("face", 1.4, 1.8), ("lift", 2.2, 3.0)])
            yield row("point", f"{part} {number}",
                      rng.uniform(-5, 5), rng.uniform(1, 10), rng.uniform(low, high))


def seats(rng, count, tiers, half_width):
    for name, share, front, height, rake, _ in tiers:
        across = int(half_width * 2 / 0.54)
        for number in range(int(count * share)):
            line, place = divmod(number, across)
            x = (place - (across - 1) / 2) * 0.54 + line % 2 * 0.27
            yield row("seat", name, f"{chr(65 + line % 26) * (line // 26 + 1)}{place + 1}",
                      x, front - 0.9 * line + x * x / 110, height + rake * line + rng.uniform(-0.02, 0.02))


def theater(number):
    rng = random.Random(number + 1)
    count = 1500 + 4500 * (number * 7 % THEATERS) // (THEATERS - 1)
    half_width = 9 + count / 900 + rng.uniform(-1, 1)
    opening, top = rng.uniform(5.8, 7), rng.uniform(6.5, 8)
    depth = 0.9 * count * 0.45 / (half_width * 2 / 0.54)
    tiers = [
        # The name, the share of the seats, the front row's y and z, the rake, and the floor's drop
        ("Stalls", 0.45, -4.5, rng.uniform(-0.55, -0.3), 0.08, 0),
        ("Circle", 0.3, -4.5 - depth * 0.6, rng.uniform(4.8, 5.6), 0.25, 1.5),
        ("Balcony", 0.25, -4.5 - depth * 0.8, rng.uniform(10.5, 11.5), 0.42, 1.5),
    ]
    yield row("panel", "stage lip", -12.0, 0.0, -1.2, 12.0, 0.0, 0.04)
    yield row("panel", "left proscenium", -opening, 0.0, 0.0, -25.0, 0.0, 20.0)
    yield row("panel", "right proscenium", opening, 0.0, 0.0, 25.0, 0.0, 20.0)
    yield row("panel", "top of proscenium", -opening, 0.0, top, opening, 0.0, 20.0)
    for name, _, front, height, rake, drop in tiers[1:]:
        yield row("panel", f"{name.lower()} overhang", -half_width - 1, front + 1, height - drop,
                  half_width + 1, front + 1, height - drop,
                  -half_width - 1, front - 26, height - drop + 30 * rake)

    # A few pillars stand among the seats, and the rest along the walls.
    for pillar in range(40):
        side = pillar % 2 * 2 - 1
        _, _, front, height, _, _ = tiers[1 + pillar // 2 % 2]
        is_among_seats = pillar < 28
        x = side * (half_width * rng.uniform(0.2, 0.9) if is_among_seats else half_width + rng.uniform(0, 1))
        y = front - rng.uniform(2, depth * 0.4) if is_among_seats else -rng.uniform(3, depth + 4)
        yield row("panel", f"pillar {pillar + 1}", x - 0.15, y, -1.0, x + 0.15, y + rng.uniform(-0.1, 0.1), height - 1)

    # Scenery stands behind the dancers or in the wings, or is flown above them.
    for piece in range(160):
        side = piece % 2 * 2 - 1
        width, height, slant = rng.uniform(0.3, 2), rng.uniform(0.5, 5), rng.uniform(-0.4, 0.4)
        if piece % 8 < 3:
            x, y, z = side * rng.uniform(0, 8), rng.uniform(10.5, 14), 0.0
        elif piece % 8 < 6:
            x, y, z = side * rng.uniform(5.25, 12), rng.uniform(1, 12), 0.0
        else:
            x, y, z = side * rng.uniform(0, 7), rng.uniform(1, 12), rng.uniform(6, 11)
        yield row("panel", f"scenery {piece + 1}", x, y, z, x + side * width, y + slant, z + height)

    for lamp in range(120):
        side = lamp % 2 * 2 - 1
        yield row("lamp", f"boom {lamp + 1}", side * rng.uniform(9, 11.5),
                  1.9 + lamp // 2 % 8 * 1.3 + rng.uniform(-0.2, 0.2), rng.uniform(0.5, 6.5))

    for leg in range(16):
        side, y = leg % 2 * 2 - 1, 1.2 + leg // 2 * 1.3
        if side < 0 or "PAIRS" not in os.environ:
            edge = rng.uniform(3.6, 5) if rng.random() < 0.25 else rng.uniform(6.5, 10)
        yield row("curtain", f"{'left' if side < 0 else 'right'} leg {leg // 2 + 1}",
                  side * edge, y, 0.0, side * (edge + 3), y, 10.0, side * 3.5, side * 13.5)

    yield from seats(rng, count, tiers, half_width)


def run(prefix, folder, number):
    """Returns the seconds, what was printed to standard error, and a digest of the report and the map."""
    report, drawing = f"{folder}/report.txt", f"{folder}/map.svg"
    command = prefix + [f"{folder}/ballet.csv", f"{folder}/theater-{number}.csv", "--map", drawing]
    command += ["--even"] * ("EVEN" in os.environ)
    with open(report, "wb") as output:
        start = time.perf_counter()
        child = subprocess.run(command + ["--step", "0.01"] * (number % 2),
                               stdout=output, stderr=subprocess.PIPE, check=True)
        seconds = time.perf_counter() - start

    digest = hashlib.sha1()
    for path in report, drawing:
        with open(path, "rb") as file:
            digest.update(file.read())
        os.remove(path)
    return seconds, child.stderr, digest.digest()


def main(folder, *programs):
    os.makedirs(folder, exist_ok=True)
    files = [("ballet", ballet())] + [(f"theater-{number}", theater(number)) for number in range(THEATERS)]
    for name, rows in files:
        with open(f"{folder}/{name}.csv", "w") as file:
            file.writelines(rows)

    rounds = int(os.environ.get("ROUNDS", 1))
    seconds, peak = dict.fromkeys(programs, 0), dict.fromkeys(programs, 0)
    for number in range(THEATERS):
        digests = set()
        for program in programs:
            runs = sorted(run([program], folder, number) for _ in range(rounds))
            seconds[program] += runs[rounds // 2][0]
            digests.update(digest for _, _, digest in runs)

            # A child of Python's would be charged with Python's memory, so GNU time measures it.
            _, kilobytes, _ = run(["time", "-f", "%M", program], folder, number)
            peak[program] = max(peak[program], int(kilobytes))
        assert len(digests) <= 1, f"the outputs differ for theater {number}"

    for program in programs:
        print(f"{program}: {seconds[program]:.3f} s, at most {peak[program] / 1024:.1f} MB")


if __name__ == "__main__":
    main(*sys.argv[1:])
