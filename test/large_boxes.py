#!/usr/bin/env python3
"""Runs the built program on a large application that's full of boxes, and on a very long text.

Then it gives every control a `where` line, and expects the same routes.
"""
import os
import random
import re
import subprocess
import time

SCREENS, BOXES = 300, 8
LONG_TEXT = "a ``b` *c* <d> " * 50_000 + "`" * 70
LONG_PLACE = "By `a` and [b](c.md), " * 30_000 + "under **Keys**"


def map_text(version, key_box):
    """A tree of screens. Saving the last takes a key, and some have a shortcut that takes a code."""
    rng = random.Random(1)
    lines = [[f'screen "S{n}"'] for n in range(SCREENS)]
    for n in range(1, SCREENS):
        parent = rng.randrange(n)
        lines[parent].append(f'button "Open {n}" opens "S{n}"')
        lines[n].append(f'button "Back" opens "S{parent}"')
        if n % 10 == 9:
            lines[0].append(f'box "Code {n}" sets code{n} asks "a code"')
            lines[0].append(f'box "Pin {n}" sets pin{n}')
            lines[0].append(f'button "Jump {n}" opens "S{n}" when code{n} is filled')
            lines[0].append(f'button "Leap {n}" opens "S{n}" when pin{n} is filled')
    for n in range(SCREENS):
        lines[n] += [f'box "B{n}-{k}" sets b{n}-{k}' for k in range(BOXES)]
    lines[-1] += [key_box, 'button "Save" saves when key is filled']
    return f'version "{version}"\n' + "\n".join(sum(lines, []))


rng = random.Random(2)
names = [f"{n}-{k}" for n in range(SCREENS - 1) for k in range(BOXES)]
last = f"{SCREENS - 1}-0"
tasks = [{name: f"*{name}*" for name in rng.sample(names, size) + [last]} for size in (1, 8, 100)]
tasks.append({last: LONG_TEXT})

os.mkdir("maps")
for version, asks in (("Asking", ' asks "your key"'), ("Silent", "")):
    with open(f"maps/{version}.map", "w") as file:
        file.write(map_text(version, f'box "Key" sets key{asks}'))
with open("maps/all.tasks", "w") as file:
    for number, texts in enumerate(tasks):
        file.write(f'task t{number} "Task {number}"\n')
        file.writelines(f'leave b{name} "{text}"\n' for name, text in texts.items())

started = time.time()
run = subprocess.run([os.environ["PROGRAM"], "write", "maps", "out"], capture_output=True, text=True)
print(f"{len(tasks)} articles in {time.time() - started:.1f} s")
assert run.returncode == 1, run.stderr

expected = []
for number, texts in enumerate(tasks):
    with open(f"out/t{number}.md") as file:
        typed = re.findall(r"In the \*\*(.*?)\*\* box, type (.*)\.$", file.read(), re.MULTILINE)
    steps = [
        (f"B{name}", f"{'`' * 71} {text} {'`' * 71}" if text is LONG_TEXT else f"`{text}`")
        for name, text in texts.items()
    ]
    assert sorted(typed) == sorted(steps + [("Key", "your key")]), f"t{number} types other things"
    expected += [
        f'helpmaps: t{number}: no steps for "Silent": the box for `key` has to be filled, '
        "but it has no `asks` and the task doesn't list it",
        f'helpmaps: note: t{number}: the steps for "Asking" also set `key` to `filled`',
    ]
assert run.stderr.splitlines() == expected, run.stderr


def with_where_lines(text):
    """Gives each control a place of its own, and the key's box a very long one."""
    lines = []
    for line in text.splitlines():
        lines.append(line)
        if line.startswith('box "Key"'):
            lines.append(f'where "{LONG_PLACE}"')
        elif line.startswith(("box", "button")):
            lines.append(f'where "Near {rng.random()}"')
    return "\n".join(lines)


for version in ("Asking", "Silent"):
    with open(f"maps/{version}.map") as file:
        text = with_where_lines(file.read())
    with open(f"maps/{version}.map", "w") as file:
        file.write(text)

started = time.time()
again = subprocess.run([os.environ["PROGRAM"], "write", "maps", "placed"], capture_output=True, text=True)
print(f"with `where` lines in {time.time() - started:.1f} s")
assert (again.returncode, again.stderr) == (run.returncode, run.stderr), again.stderr

for number in range(len(tasks)):
    with open(f"out/t{number}.md") as plain, open(f"placed/t{number}.md") as placed:
        for before, after in zip(plain, placed, strict=True):
            step = re.match(r"(\d+\. )(.)(.*)", before, re.DOTALL)
            if step:
                place = LONG_PLACE if "**Key**" in before else re.search(r"Near [^,]*", after)[0]
                before = f"{step[1]}{place}, {step[2].lower()}{step[3]}"
            assert after == before, f"t{number} has another route"
