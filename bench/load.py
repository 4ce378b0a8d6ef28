"""Times a program on a land council's load: three closed boundaries of five million points.

    python3 bench/load.py make FOLDER             writes the surveys and the commands
    python3 bench/load.py run FOLDER PROGRAM      runs them, and adds --verify to hash the output
"""
import collections
import hashlib
import json
import math
import os
import random
import shutil
import sys
import time

POINTS = 5_000_000


def leg(rng, size, is_fence):
    """The points after the origin, half a metre apart, as complex numbers."""
    if is_fence:
        return [complex(0.5 * i + rng.gauss(0, 0.01), rng.gauss(0, 0.01)) for i in range(1, size + 1)]

    headings = [0.0, 0.0]
    while len(headings) < size:
        middles = [(a + b) / 2 + rng.gauss(0, 0.25) for a, b in zip(headings, headings[1:])]
        headings = [each for pair in zip(headings, middles) for each in pair] + headings[-1:]
    points, at = [], 0j
    for heading in headings[:size]:
        at += complex(0.5 * math.cos(heading), 0.5 * math.sin(heading))
        points.append(at)
    return points


def boundary(rng):
    """The points of a closed boundary, and the positions of its corners."""
    sizes = [rng.randint(2500, 7500) for _ in range(POINTS // 5000)]
    sizes = [size * (POINTS - 1) // sum(sizes) for size in sizes]
    sizes[-1] += POINTS - 1 - sum(sizes)
    legs = []
    for at, size in enumerate(sizes):
        points = leg(rng, size, rng.random() < 0.3)
        bearing = 2 * math.pi * at / len(sizes) + rng.uniform(-0.9, 0.9)
        turn = complex(math.cos(bearing), math.sin(bearing)) * abs(points[-1]) / points[-1]
        legs.append([point * turn for point in points])

    drift = sum(points[-1] for points in legs) / (POINTS - 1)
    line, corners = [complex(507798.123, 7400241.456)], {0}
    for points in legs:
        start = line[-1]
        line.extend(start + point - drift * i for i, point in enumerate(points, 1))
        corners.add(len(line) - 1)
    line[-1] = line[0]
    return line, corners


def rows(line, corners, start, end):
    for at in range(start, end):
        yield f"{line[at].real:.3f} {line[at].imag:.3f}{' corner' if at in corners else ''}\n"


def make():
    commands = []
    for name in ["north", "east", "west"]:
        rng = random.Random(name)
        line, corners = boundary(rng)
        with open(f"{name}.txt", "w") as file:
            file.writelines(rows(line, corners, 0, POINTS))
        commands.append(("import", f"import store {name} {name}.txt"))
        for tolerance in [1000, 100, 10, 1]:
            commands += [(f"view -t {tolerance}", f"view store {name} -t {tolerance}")] * 20
        for at in rng.sample(line, 500):
            edges = (at.real - 250, at.imag - 250, at.real + 250, at.imag + 250)
            commands.append(("extract", f"view store {name} -w " + " ".join(f"{e:.3f}" for e in edges)))
        for i in range(500):
            size, start = rng.randint(1, 200), rng.randrange(1, POINTS - 201)
            if i % 20 == 0:
                start = rng.choice(sorted(corners)[1:-1]) - rng.randrange(size)
            for at in range(start, start + size):
                line[at] += complex(rng.uniform(-0.7, 0.7), rng.uniform(-0.7, 0.7))
            with open(f"{name}-{i}.txt", "w") as file:
                file.writelines(rows(line, corners, start, start + size))
            commands.append(("move corner" if i % 20 == 0 else "correct",
                             f"replace store {name} {name}-{i}.txt --first {start + 1} --last {start + size}"))
        commands.append(("view -t 0", f"view store {name}"))
    commands.append(("check", "check store"))
    with open("commands.json", "w") as file:
        json.dump(commands, file)


def run(program, verify):
    shutil.rmtree("store", ignore_errors=True)
    seconds, peak, digest = collections.Counter(), collections.Counter(), hashlib.sha256()
    with open("commands.json") as file:
        commands = json.load(file)
    for kind, command in commands:
        output = os.open("output.txt", os.O_WRONLY | os.O_CREAT | os.O_EXCL)
        start = time.perf_counter()
        child = os.posix_spawn(program, [program, *command.split()], {},
                               file_actions=[(os.POSIX_SPAWN_DUP2, output, 1)])
        _, status, usage = os.wait4(child, 0)
        seconds[kind] += time.perf_counter() - start
        peak[kind] = max(peak[kind], usage.ru_maxrss)  # never less than this script's own
        os.close(output)
        assert status == 0, command
        if verify:
            with open("output.txt", "rb") as file:
                while piece := file.read(1 << 16):
                    digest.update(piece)
        os.remove("output.txt")

    for kind in seconds:
        print(f"{kind:14}{seconds[kind]:8.3f} s{peak[kind] / 1024:7.0f} MB")
    size = sum(os.path.getsize(f"store/{name}") for name in os.listdir("store"))
    print(f"{'total':14}{sum(seconds.values()):8.3f} s, and a store of {size / 1e6:.0f} MB")
    if verify:
        print("output", digest.hexdigest()[:16])


action, folder, *rest = sys.argv[1:]
program = os.path.abspath(rest[0]) if rest else None
os.makedirs(folder, exist_ok=True)
os.chdir(folder)
make() if action == "make" else run(program, "--verify" in rest)
