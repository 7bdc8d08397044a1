"""Writes the surveys that `ahead` is timed on into the current folder.

earth and mars are the main load, and the rest are unusual. The times come from the textbook
formulas, so they owe nothing to the program.
"""
import itertools
import math
import random


def trace(radii, speeds, last, parameter):
    distance = seconds = 0
    for i in range(last + 1):
        closest = parameter * speeds[i]
        outer = math.acos(min(closest / radii[i], 1))
        inner = 0 if i == last else math.acos(min(closest / radii[i + 1], 1))
        distance += 2 * (outer - inner)
        seconds += 2 * (radii[i] * math.sin(outer) - radii[i + 1] * math.sin(inner)) / speeds[i]
    return distance, seconds


def first_arrival(radii, speeds, distance):
    best = math.inf
    for last, speed in enumerate(speeds):
        low, high = radii[last + 1] / speed, radii[last] / speed
        nearest, farthest = (trace(radii, speeds, last, end)[0] for end in (high, low))
        if nearest - 1e-7 <= distance <= farthest:
            for _ in range(32):
                middle = (low + high) / 2
                if trace(radii, speeds, last, middle)[0] > distance:
                    low = middle
                else:
                    high = middle
            best = min(best, trace(radii, speeds, last, high)[1])
    return best


def write(name, radius, speeds, layers, guesses, arrivals, degrees=100, noise=1, claimed=1):
    rng = random.Random(1)
    radii = [radius - depth for depth in itertools.accumulate([0] + layers)] + [0]
    with open(name, "w") as out:
        print("radius", radius, file=out)
        for speed, km in zip(speeds, guesses):
            print(f"layer {speed:g} {km}", file=out)
        print(f"core {speeds[-1]:g}", file=out)
        for _ in range(arrivals):
            at, sigma = rng.uniform(0, degrees), rng.uniform(0.3, 1.2)
            seconds = first_arrival(radii, speeds, math.radians(at)) + rng.gauss(0, sigma * noise)
            print(f"arrival {at:.4f} {seconds:.3f} {sigma * claimed:.2g}", file=out)


write("earth", 6371, [5.8, 6.5, 8.0, 8.7, 9.8, 11.2, 12.2, 13.1, 13.7],
      [20, 15, 185, 190, 250, 540, 700, 800], [24, 18, 170, 200, 240, 560, 680, 820], 5000)
mars = (3390, [5.5, 7.8, 9.0, 10.5], [50, 600, 850], [70, 550, 900])
write("mars", *mars, 200)
write("tiny", *mars, 3)
write("vague", *mars, 200, noise=40, claimed=40)
write("overconfident", *mars, 200, claimed=1e-4)
write("uniform", 3390, [5.5, 7.8, 7.8, 10.5], *mars[2:], 200)
write("deep", 6371, [4 + i / 5 for i in range(41)], [100] * 40, [101] * 40, 300, degrees=180)
write("weak", 3390, [8, 8.01, 8.02, 8.03], *mars[2:], 2000, degrees=180)
local = dict(arrivals=20000, degrees=10, noise=0.4, claimed=0.4)
write("crust", 6371, [6, 8], [35], [38], **local)
write("crusts", 6371, [5.8, 6.5, 8], [20, 15], [22, 17], **local)
