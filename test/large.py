#!/usr/bin/env python3
"""Runs the built program on a large application, and follows every article that it writes."""
import os
import random
import re
import subprocess
import time

VERSIONS, SCREENS, SMALL_TASKS = 4, 300, 40


def screen_parents(version):
    """The screens form a tree, and each version moves some of them."""
    base, moves = random.Random(1), random.Random(version)
    parents = {n: base.randrange(n) for n in range(1, SCREENS)}
    for n in moves.sample(range(1, SCREENS), 20):
        parents[n] = moves.randrange(n)
    return parents


def saved_together(version):
    """For each screen that needs saving, the screen whose Save does it.

    In odd versions, a screen with Save makes a dialog with its children that have none.
    """
    savers = {n: n for n in range(SCREENS) if n % 5 == 4}
    if version % 2 == 0:
        return savers
    return {n: parent for n, parent in screen_parents(version).items() if parent in savers} | savers


def controls_of(version):
    """For each screen, a map from a step's words to (condition, change, screen opened)."""
    screens = [{} for _ in range(SCREENS)]
    lines = [[f'screen "S{n}"'] for n in range(SCREENS)]
    if version % 2 == 1:
        for n, saver in saved_together(version).items():
            lines[n][0] += f' in "D{saver}"'
    for n, parent in screen_parents(version).items():
        gate = f"s{parent}-0" if n % 7 == 0 else None
        screens[parent][f"Click **Open {n}**."] = (gate, None, n)
        screens[n]["Click **Back**."] = (None, None, parent)
        lines[parent].append(f'button "Open {n}" opens "S{n}"' + when(gate))
        lines[n].append(f'button "Back" opens "S{parent}"')
    for n in range(SCREENS):
        for k in range(8):
            gate = f"s{n}-{k - 1}" if k in (1, 2) else None
            lines[n].append(f'switch "W{n}-{k}" sets s{n}-{k}' + when(gate))
            for value in ("on", "off"):
                screens[n][f"Turn {value} **W{n}-{k}**."] = (gate, (f"s{n}-{k}", value), n)
        if n % 5 == 4:
            lines[n].append('button "Save" saves')
            screens[n]["Click **Save**."] = (None, None, n)
    return screens, f'version "V{version}"\n' + "\n".join(sum(lines, []))


def when(gate):
    return f" when {gate} is on" if gate else ""


def steps_for(version, article):
    is_mine = False
    for line in article.splitlines():
        if line.lstrip().startswith("- In"):
            is_mine = f"**V{version}**" in line
        step = re.fullmatch(r"( *)\d+\. (?!Follow)(.*)", line)
        if step and (is_mine or not step[1]):
            yield step[2]


def follow(screens, savers, steps, goals):
    at, settings, is_unsaved = 0, {}, False
    for step in steps:
        gate, change, opened = screens[at][step]
        assert gate is None or settings.get(gate) == "on", step
        if change:
            assert settings.get(change[0]) != change[1], f"needless step: {step}"
            settings[change[0]] = change[1]
            is_unsaved = at in savers
        if step == "Click **Save**.":
            is_unsaved = False
        assert not is_unsaved or savers.get(opened) == savers[at], step
        at = opened
    assert not is_unsaved and goals.items() <= settings.items()


rng = random.Random(2)
names = [f"s{n}-{k}" for n in range(SCREENS) for k in range(8)]
sizes = [1 + n % 4 for n in range(SMALL_TASKS)] + [8, 15, 40, 100]
tasks = [{name: rng.choice(["on", "off"]) for name in rng.sample(names, size)} for size in sizes]
tasks.append({f"s{n}-{k}": "on" for n in range(5) for k in range(8)})

os.mkdir("maps")
apps = [controls_of(version) for version in range(VERSIONS)]
for version, (_, text) in enumerate(apps):
    with open(f"maps/{version}.map", "w") as file:
        file.write(text)
with open("maps/all.tasks", "w") as file:
    for number, goals in enumerate(tasks):
        file.write(f'task t{number} "Task {number}"\n')
        file.writelines(f"leave {name} {value}\n" for name, value in goals.items())

started = time.time()
run = subprocess.run([os.environ["PROGRAM"], "write", "maps", "out"], capture_output=True, text=True)
assert run.returncode == 0, [line for line in run.stderr.splitlines() if "note:" not in line]
print(f"{len(tasks)} articles in {time.time() - started:.1f} s")

for number, goals in enumerate(tasks):
    with open(f"out/t{number}.md") as file:
        article = file.read()
    for version, (screens, _) in enumerate(apps):
        follow(screens, saved_together(version), steps_for(version, article), goals)
