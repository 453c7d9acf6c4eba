#!/usr/bin/env python3
"""Compares $PROGRAM's report with what random programs really do when Go builds and runs them.

The programs have no branches and print each step, read and write, so the report has to be exact.
"""
import os
import random
import re
import subprocess
from pathlib import Path

FILES = ["b.go", "d.go", "f.go"]
VARIABLES = 4

# Each way to run CODE: the declarations that it needs, and a call. The last three hide CODE from Go.
WAYS = [
    ("func f_() { CODE }", "f_()"),
    ("", "func() { CODE }()"),
    ("type t_ int; func (t_) m() { CODE }", "runner(t_(0)).m()"),
    ("type t_ int; func (*t_) m() { CODE }", "generic(new(t_))"),
    ("type t_ int; func (t_) m() { CODE }", "f := runner(struct{ t_ }{}).m; f()"),
]
SHARED = "type runner interface{ m() }; func generic[T runner](r T) { r.m() }; func main() {}"


def generate(rng):
    """Returns each file's lines. A variable only mentions earlier ones, so there's no cycle."""
    files = {name: ["package main"] for name in FILES}
    files[FILES[0]].append(SHARED)
    for step in rng.sample(range(VARIABLES + 4), VARIABLES + 4):
        name, calls = rng.choice(FILES), []
        for index in range(rng.randrange(3)):
            target = rng.randrange(VARIABLES)
            place = rng.choice([f"v{target}", f"*(&v{target})", f"*[]*int{{&v{target}}}[0]"])
            code = rng.choice([f'_ = {place}; println("read v{target}")',
                               f'{place} = 1; println("write v{target}")'])
            declaration, call = rng.choice(WAYS if target < step else WAYS[2:])
            unique = lambda text: re.sub(r"\b([ft])_", rf"\g<1>{step}x{index}", text).replace("CODE", code)
            files[name].append(unique(declaration))
            calls.append("{ " + unique(call) + " }")
        body = "; ".join([f'println("step {name}:{len(files[name]) + 1}")'] + calls)
        if step < VARIABLES:
            files[name].append(f'var v{step} = func() int {{ {body}; println("write v{step}"); return 1 }}()')
        else:
            files[name].append(f"func init() {{ {body} }}")
    return files


def really_run(folder):
    """Returns each step's position and its set of acts, in the order that they ran."""
    steps = {}
    printed = subprocess.run(["go", "run", "."], cwd=folder, check=True, stderr=subprocess.PIPE, text=True)
    for line in printed.stderr.splitlines():
        word, name = line.split()
        if word == "step":
            acts = steps[name] = set()
        else:
            acts.add((word, name))
    return steps


def clash(a, b):
    return any(x == y and "write" in (how, other) for how, x in a for other, y in b)


def run_renamed(folder, file, past):
    renamed = folder / (chr(ord(past[0]) + (1 if file < past else -1)) + ".go")
    (folder / file).rename(renamed)
    order = list(really_run(folder))
    renamed.rename(folder / file)
    return order


def check(seed):
    folder = Path(f"case{seed}")
    folder.mkdir()
    (folder / "go.mod").write_text("module example.com/case\ngo 1.23\n")
    for name, lines in generate(random.Random(seed)).items():
        (folder / name).write_text("\n".join(lines) + "\n")
    steps = really_run(folder)
    order, acts = list(steps), list(steps.values())
    done = subprocess.run([os.environ["PROGRAM"], folder], stdout=subprocess.PIPE, text=True)
    timeline, early, pairs = done.stdout.split("\n\n")
    assert re.findall(r"\((\S+)\)", timeline) == order, (seed, "timeline")

    missed = set()
    for at, name in ((at, name) for at in range(len(acts)) for how, name in acts[at] if how == "read"):
        writers = [later for later in range(at + 1, len(acts)) if ("write", name) in acts[later]]
        if writers:
            missed.add((name, str(at + 1), str(writers[0] + 1)))
    assert set(re.findall(r"main\.(v\d)\n +step (\d+).*\n +step (\d+)", early)) == missed, (seed, "early")

    listed = re.findall(r"if (\S+) sorted just \w+ (\S+),.*((?:\n +step.*)+)", pairs)
    orders = {(a, b): run_renamed(folder, a, b) for a in FILES for b in FILES if a != b}
    swaps = lambda rename, i, j: orders[rename].index(order[i]) > orders[rename].index(order[j])
    for file, past, lines in listed:
        numbers = [int(number) - 1 for number in re.findall(r"step (\d+)", lines)]
        for i, j in zip(numbers[::2], numbers[1::2]):
            assert clash(acts[i], acts[j]) and swaps((file, past), i, j), (seed, file, past)
    for rename in orders:
        if any(clash(acts[i], acts[j]) and swaps(rename, i, j) for j in range(len(acts)) for i in range(j)):
            assert listed, (seed, rename)
    assert done.returncode == (1 if missed or listed else 0), (seed, "exit code")


os.environ["GOROOT"] = subprocess.check_output(["go", "env", "GOROOT"], text=True).strip()
os.environ["GOCACHE"] = os.path.abspath("cache")
for seed in range(int(os.environ.get("CASES", 15))):
    check(seed)
