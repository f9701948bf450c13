#!/usr/bin/env python3
"""Reads the built program's text and pictures as a reader would, and checks every rule on them.

It shares no code with the program, and has a solver of its own. An argument sets how many seeds
to try for each level and ride.
"""
import os
import re
import subprocess
import sys
import xml.etree.ElementTree as xml
from functools import cache
from itertools import combinations, permutations, product
from pathlib import Path

CELL = 48
TINT = "#ffeeaa"
ACROSS, DOWN = (0, 1), (1, 0)
SIDES = {"short": 7, "regular": 9, "long": 11}
MINUTES = {"short": 10, "regular": 20, "long": 30}
LONGEST_RUNS = {"short": 5, "regular": 6, "long": 7}
RULES = [
    "Put a digit from 1 to 9 in each white cell.",
    "Each run adds up to the total to its left or above it.",
    "No digit repeats in a run. You never need to guess.",
]
LEVEL_WORDS = {"gentle": "gentle, ", "standard": ""}
LEVEL_RULES = {"gentle": ["You need no pencil marks."], "standard": []}


def shapes(svg, kind, x="x", y="y", attribute="class", size=CELL):
    """Yields the cell of each shape of a kind, the half that it's in, and its text."""
    for shape in svg.iter():
        if shape.get(attribute) == kind:
            row, down = divmod(int(shape.get(y)), size)
            column, right = divmod(int(shape.get(x)), size)
            yield (row, column), ACROSS if right > down else DOWN, shape.text


def sentences(svg):
    """The title, the caption and the notes under the grid."""
    return [shape.text for shape in svg.findall("{*}text")]


def moved(cell, direction, steps=1):
    return cell[0] + steps * direction[0], cell[1] + steps * direction[1]


def light_halves(svg):
    """Yields the cell of each triangle, and whether it's the half for across or for down."""
    outlines = {f"h{CELL}v{CELL}": ACROSS, f"v{CELL}h{CELL}": DOWN}
    for path in svg.findall(".//{*}path"):
        if match := re.fullmatch(r"M(\d+) (\d+)(.*)z", path.get("d")):
            yield (int(match[2]) / CELL, int(match[1]) / CELL), outlines[match[3]]


def read_picture(svg, side):
    square = {(row, column) for row in range(side + 1) for column in range(side + 1)}
    white = square - {cell for cell, _, _ in shapes(svg, "block")}
    labels = list(shapes(svg, "total"))
    assert set(light_halves(svg)) == {label[:2] for label in labels}, "a corner is split wrongly"
    return read_puzzle(white, labels)


def read_text(lines, side):
    rows = [line[1:-1].split("|") for line in lines[1::2]]
    assert lines[::2] == (side + 2) * ["+" + (side + 1) * "-----+"], "the text's lines are wrong"
    assert list(map(len, rows)) == (side + 1) * [side + 1], "the text isn't square"
    white, labels = set(), []
    for row, squares in enumerate(rows):
        for column, square in enumerate(squares):
            assert len(square) == 5, "the text's columns don't line up"
            if square.isspace():
                white.add((row, column))
            elif square != "#####":
                halves = zip((DOWN, ACROSS), square.split("\\"))
                labels += [((row, column), way, text) for way, text in halves if text != "##"]
    return read_puzzle(white, labels)


def read_puzzle(white, labels):
    """Returns the white cells, and the total of each run, which is a tuple of cells."""
    totals = {}
    for corner, direction, text in labels:
        run = []
        while moved(corner, direction, len(run) + 1) in white:
            run.append(moved(corner, direction, len(run) + 1))
        assert corner not in white and len(run) >= 2, "a total has no run of two or more cells"
        totals[tuple(run)] = int(text)
    assert sorted(sum(totals, ())) == sorted(2 * list(white)), "a run has no total"
    return white, totals


def is_connected(white):
    reached, waiting = set(), [min(white)]
    while waiting:
        cell = waiting.pop()
        if cell in white and cell not in reached:
            reached.add(cell)
            waiting += [moved(cell, way, steps) for way in (ACROSS, DOWN) for steps in (-1, 1)]
    return reached == white


@cache
def ways(total, length):
    return [digits for digits in combinations(range(1, 10), length) if sum(digits) == total]


def usable(total, length):
    return set().union(*ways(total, length))


@cache
def orders(total, length):
    return [order for digits in ways(total, length) for order in permutations(digits)]


def solve_without_guessing(white, totals):
    """Keeps only digits that some order of each run allows. One digit a cell is one filling."""
    marks = {cell: set(range(1, 10)) for cell in white}
    left = {run: orders(total, len(run)) for run, total in totals.items()}
    before = None
    while marks != before:
        before = dict(marks)
        for run in sorted(left, key=lambda run: len(left[run])):
            for at, cell in enumerate(run):
                left[run] = [order for order in left[run] if order[at] in marks[cell]]
            for at, cell in enumerate(run):
                marks[cell] = {order[at] for order in left[run]}
    return marks


def check_pattern(ride, white, totals):
    side = SIDES[ride]
    assert white == {(side + 1 - row, side + 1 - column) for row, column in white}, "not symmetric"
    assert is_connected(white), "not connected"
    assert max(map(len, totals)) <= LONGEST_RUNS[ride], "a run is too long"
    assert 64 <= 100 * len(white) // side**2 <= 76, "too few white cells, or too many"
    for line in range(1, side + 1):
        assert 2 * sum(row == line for row, _ in white) >= side, "a row is mostly blocks"
        assert 2 * sum(column == line for _, column in white) >= side, "a column is mostly blocks"


def reason(run, total):
    """What the key should say about one total."""
    subject = f"{total} {'across' if run[1] == moved(run[0], ACROSS) else 'down'} in {len(run)} cells"
    digits = [str(digit) for digit in sorted(usable(total, len(run)))]
    if len(ways(total, len(run))) == 1:
        return f"{subject} must be {' + '.join(digits)}."
    return f"{subject} can only use {', '.join(digits[:-1])} and {digits[-1]}."


def runs_at(cell, totals):
    """The run across, and then the run down."""
    return sorted((run for run in totals if cell in run), key=lambda run: run[1][0] - run[0][0])


def check_start(key, white, totals, answer):
    def shared(cell):
        return set.intersection(*(usable(totals[run], len(run)) for run in runs_at(cell, totals)))

    def effort(cell):
        runs = runs_at(cell, totals)
        return sum(len(ways(totals[run], len(run))) for run in runs), sum(map(len, runs))

    [(start, _, _)] = shapes(key, "start", "cx", "cy")
    assert shared(start) == answer[start], "the start doesn't follow from its two totals"
    least = min(effort(cell) for cell in white if len(shared(cell)) == 1)
    assert effort(start) == least, "there's an easier place to start"

    across, down = runs_at(start, totals)
    tinted = {cell for cell, _, _ in shapes(key, TINT, attribute="fill")}
    assert tinted == set(across + down), "the tint isn't on the start's two runs"
    [digit] = answer[start]
    assert sentences(key)[2:] == [
        "A good place to start is the circled cell.",
        reason(across, totals[across]),
        reason(down, totals[down]),
        f"They share only the {digit}, so it goes where they cross.",
    ], "the key's reasons are wrong"


def steps_on_offer(white, totals, written):
    """Returns each step's combinations, lengths, cell, digit and words, with the next one first."""
    left, leaves, offers = {}, {}, []
    for run, total in totals.items():
        used = {written[cell] for cell in run if cell in written}
        left[run] = [digits for digits in ways(total, len(run)) if used <= set(digits)]
        leaves[run] = set().union(*left[run]) - used
    for cell in white - written.keys():
        across, down = runs_at(cell, totals)
        if len(shared := leaves[across] & leaves[down]) == 1:
            [digit] = shared
            reasons = [
                f"{totals[run]} {way} leaves {' '.join(map(str, sorted(leaves[run])))}"
                for run, way in ((across, "across"), (down, "down"))
            ]
            words = f"Row {cell[0]}, column {cell[1]}: {'; '.join(reasons)}; write {digit}."
            offers.append((len(left[across] + left[down]), len(across + down), cell, digit, words))
    return sorted(offers)


def solve_in_ink(white, totals):
    """Returns the digits in the order that they're written, the lines to print and the seconds."""
    written, lines, seconds = {}, [], 0
    while offers := steps_on_offer(white, totals, written):
        combinations_left, _, cell, digit, words = offers[0]
        written[cell] = digit
        lines.append(f"{len(written)}. {words}")
        seconds += 9 + 3 * combinations_left
    empty = len(white) - len(written)
    lines.append(f"No more steps in ink. Cells left: {empty}." if empty else "Solved in ink.")
    return written, lines, seconds


def check_steps(level, ride, printed, key, white, totals, answer):
    written, lines, seconds = solve_in_ink(white, totals)
    assert printed == "".join(f"{line}\n" for line in lines), "the steps are wrong"
    assert all(answer[cell] == {digit} for cell, digit in written.items()), "a digit isn't the key's"
    [(start, _, _)] = shapes(key, "start", "cx", "cy")
    assert next(iter(written)) == start, "the first step isn't the circled cell"
    if level == "gentle":
        assert written.keys() == white, "it can't be finished in ink"
        assert len(steps_on_offer(white, totals, {})) >= 3, "there are too few first steps"
        assert abs(seconds - 60 * MINUTES[ride]) <= 9 * MINUTES[ride], "it doesn't last one ride"


def make(level, ride, seed, *options):
    """Returns the text, the puzzle's picture and the key."""
    command = [os.environ["PROGRAM"], "--level", level, "--ride", ride, "--seed", str(seed)]
    command += ["--steps", "--svg", "p.svg", "--key", "k.svg", *options]
    text = subprocess.check_output(command, text=True)
    return text, Path("p.svg").read_bytes(), Path("k.svg").read_bytes()


def check(level, ride, seed, outputs):
    printed, _, steps = outputs[0].rpartition("\n\n")
    puzzle, key, side = xml.fromstring(outputs[1]), xml.fromstring(outputs[2]), SIDES[ride]

    lines = printed.splitlines()
    caption = f"No. {seed}, {LEVEL_WORDS[level]}{ride} ride, about {MINUTES[ride]} minutes"
    rules = RULES + LEVEL_RULES[level]
    assert lines[:3] == ["Cross Sums", caption, ""], "the text's heading is wrong"
    assert sentences(key)[:2] == ["Cross Sums: the key", caption], "the key's heading is wrong"
    assert sentences(puzzle) == ["Cross Sums", caption] + rules, "the puzzle's words are wrong"

    white, totals = read_picture(puzzle, side)
    assert read_picture(key, side) == (white, totals), "the key is for another puzzle"
    assert read_text(lines[3:], side) == (white, totals), "the text is another puzzle"
    numbers = [shape for shape in puzzle.iter() if (shape.text or "").isdigit()]
    assert len(numbers) == len(totals), "the puzzle shows more than its totals"
    check_pattern(ride, white, totals)

    answer = {cell: {int(text)} for cell, _, text in shapes(key, "digit")}
    assert solve_without_guessing(white, totals) == answer, "the key isn't the only filling"

    check_start(key, white, totals, answer)
    check_steps(level, ride, steps, key, white, totals, answer)


def check_small_grid(grid, rows):
    size, side = CELL // 2, len(rows)
    blocks = [(cell, "#") for cell, _, _ in shapes(grid, "small-block", size=size)]
    digits = [(cell, text) for cell, _, text in shapes(grid, "small-digit", size=size)]
    cells = [((row, column), rows[row][column]) for row in range(side) for column in range(side)]
    assert sorted(blocks + digits) == cells, "the small grid isn't that number's key"
    *_, lines, border = grid
    assert len(grid) == side**2 + 2, "the small grid has more than its cells, lines and border"
    assert lines.get("d").count("M") == 2 * (side - 1), "the small grid lacks lines"
    assert border.get("width") == border.get("height") == str(side * size), "the border is wrong"


def check_longer_picture(picture, plain, heading, rows):
    title, background, *kept, label, grid = picture
    width, height = plain.get("width"), picture.get("height")
    taller = {"height": height, "viewBox": f"0 0 {width} {height}"}
    assert picture.attrib == plain.attrib | taller, "more than the picture's height has changed"
    assert background.attrib == plain[1].attrib | {"height": height}, "the background is wrong"
    before = [xml.tostring(shape) for shape in [plain[0], *plain[2:]]]
    assert [xml.tostring(shape) for shape in [title, *kept]] == before, "the puzzle has changed"

    assert label.text == heading, "the picture's heading for yesterday is wrong"
    baseline = int(label.get("y"))
    assert int(kept[-1].get("y")) < baseline - int(label.get("font-size")), "the heading is too high"
    left, top = map(int, re.findall(r"\d+", grid.get("transform")))
    extent = len(rows) * CELL // 2
    assert baseline < top, "the small grid isn't under its heading"
    assert left + extent < int(width) and top + extent < int(height), "the small grid is cut off"
    check_small_grid(grid, rows)


def check_yesterday(level, ride, seed, plain, earlier_seed, earlier_key):
    """Compares a run that has --yesterday with the plain run, and with the earlier number's key."""
    text, picture, key = make(level, ride, seed, "--yesterday", str(earlier_seed))
    digits = {cell: digit for cell, _, digit in shapes(xml.fromstring(earlier_key), "digit")}
    lines = range(1, SIDES[ride] + 1)
    rows = [[digits.get((row, column), "#") for column in lines] for row in lines]
    heading = f"Yesterday's answer, No. {earlier_seed}"
    added = "".join(f"{line}\n" for line in ["", heading, *map(" ".join, rows)])
    assert text == plain[0] + added, "the text isn't today's and then that number's key"
    assert key == plain[2], "--yesterday changes the key"
    check_longer_picture(xml.fromstring(picture), xml.fromstring(plain[1]), heading, rows)


for level, ride in product(LEVEL_WORDS, SIDES):
    keys = []
    for seed in range(int(sys.argv[1]) if sys.argv[1:] else 6):
        print(level, ride, seed, flush=True)
        outputs = make(level, ride, seed)
        check(level, ride, seed, outputs)
        keys.append(outputs[2])

        # Every third puzzle is made again, with the answer from two numbers before.
        if seed % 3 == 2:
            check_yesterday(level, ride, seed, outputs, seed - 2, keys[seed - 2])
