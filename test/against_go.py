#!/usr/bin/env python3
"""Compares $PROGRAM's report with what random programs really do when Go builds and runs them.

The programs print each step, read and write, and only branch to avoid a nil, so the report has to
be exact. CASES says how many to try.
"""
import os
import random
import re
import subprocess
from collections import Counter, namedtuple
from concurrent.futures import ThreadPoolExecutor
from itertools import combinations, combinations_with_replacement, permutations
from pathlib import Path

MODULE = "example.com/case"
LIBRARIES = ["a", "a/b", "z"]
FILES = ["D.go", "b.go", "d_1.go"]  # Go sorts these by their bytes.
VARIABLES, INIT_FUNCTIONS = 4, 3  # in each package
SHARED = """
type Anchor int; type runner interface{ m() }; func generic[T runner](r T) { r.m() }
func same[T any](x T) T { return x }; func call(f func()) { f() }; func main() {}"""

# Each way to run CODE: the declarations that it needs, and a call.
PLAIN_WAYS = [
    ("func f_() { CODE }", "f_()"),
    ("func f_() { CODE }", "call(f_)"),
    ("func f_() { CODE }", 'map[string]func(){"": f_}[""]()'),
    ("func f_(func() bool) { CODE }", "for range f_ {}"),
    ("type t_ int; func (t_) m() { CODE }", "t_.m(0)"),
    ("", "func() { CODE }()"),
    ("", "c := make(chan func(), 1); c <- func() { CODE }; (<-c)()"),
]

# These hide CODE from Go, so that it may mention any variable.
HIDDEN_WAYS = [
    ("type t_ int; func (t_) m() { CODE }", "runner(t_(0)).m()"),
    ("type t_ int; func (*t_) m() { CODE }", "generic(new(t_))"),
    ("type t_ int; func (t_) m() { CODE }", "f := runner(struct{ t_ }{}).m; f()"),
    ("type t_ int; func (t_) m() { CODE }", "switch r := any(t_(0)).(type) { case runner: r.m() }"),
    ("type t_ int; func (t_) m() { CODE }", "func() { defer func() { recover().(runner).m() }(); panic(t_(0)) }()"),
]

# Each way to get to the integer at PLACE.
PATHS = ["PLACE", "PLACE", "*(&PLACE)", "*[]*int{&PLACE}[0]", "*same(&PLACE)", "*any(&PLACE).(*int)",
         "*struct{ p, q *int }{q: &PLACE}.q", "*map[int]*int{0: &PLACE}[0]", "*func() *int { return &PLACE }()"]

# Each kind of variable, with its type and its value. A "bare" one has no initializer, and an "alias"
# points at an earlier integer.
KINDS = {
    "int": ("int", "1"),
    "bare": ("int", None),
    "struct": ("struct{ X, Y int }", "struct{ X, Y int }{}"),
    "pointer": ("*struct{ X, Y int }", "&struct{ X, Y int }{}"),
    "map": ("map[int]int", "map[int]int{}"),
    "slice": ("[]int", "[]int{0}"),
    "alias": ("*int", "&TARGET"),
}
REFERENCES = {"pointer", "map", "slice", "alias"}

Variable = namedtuple("Variable", "package index kind target")

# `name` is how the report has to print the place. `memory` is its object, and then any field.
Act = namedtuple("Act", "mode name memory")


def name_of(variable):
    return f"{variable.package.split('/')[-1]}.V{variable.index}"


def logged(mode, name, *memory):
    return f'println("{mode} {name} {" ".join(memory)}")'


def draw_access(rng, variable, package):
    """Returns code that reads or writes a variable or what it leads to, and prints what it did."""
    name = name_of(variable)
    written = f"V{variable.index}" if variable.package == package else name
    field, mode = rng.choice("XY"), rng.choice(["read", "read", "write", "write", "update"])
    if variable.kind == "struct" and mode != "update" and rng.randrange(3) == 0:
        whole = f"_ = {written}" if mode == "read" else f"{written} = {KINDS['struct'][1]}"
        return f"{whole}; {logged(mode, name, name)}"
    target = variable.target and name_of(variable.target)
    place, *printed = {
        "int": (written, name, name),
        "bare": (written, name, name),
        "struct": (f"{written}.{field}", f"{name}.{field}", name, field),
        "pointer": (f"{written}.{field}", f"{name}.{field}", "*" + name, field),
        "map": (f"{written}[0]", name + "[…]", "*" + name),
        "slice": (f"{written}[0]", name + "[…]", "*" + name),
        "alias": (f"*{written}", target, target),
    }[variable.kind]
    if variable.kind != "map":
        place = rng.choice(PATHS).replace("PLACE", place)
    code = {"read": f"_ = {place}", "write": f"{place} = 1", "update": f"{place} += 1"}[mode]
    code += "; " + logged(mode, *printed)
    if variable.kind in REFERENCES:
        return f"{logged('read', name, name)}; if {written} != nil {{ {code} }}"
    return code


def draw_variables(rng, package):
    variables = []
    for index in range(VARIABLES):
        integers = [variable for variable in variables if variable.kind in ("int", "bare")]
        kind = rng.choice([kind for kind in KINDS if kind != "alias" or integers])
        variables.append(Variable(package, index, kind, rng.choice(integers) if kind == "alias" else None))
    return variables


def draw_package(rng, package, imports, variables):
    """Returns each file's lines. A variable only mentions earlier ones, so there's no cycle."""
    header = [f"package {package.split('/')[-1]}"] + [f'import "{MODULE}/{path}"' for path in imports]
    files = {name: header + [f"type _ {path.split('/')[-1]}.Anchor" for path in imports] for name in FILES}
    files[FILES[0]] += SHARED.splitlines()
    visible = variables[package] * 2 + [variable for path in imports for variable in variables[path]]
    for step in rng.sample(range(VARIABLES + INIT_FUNCTIONS), VARIABLES + INIT_FUNCTIONS):
        file, calls = rng.choice(FILES), []
        own = variables[package][step] if step < VARIABLES else None
        if own and own.kind == "bare":
            files[file].append(f"var V{step} int")
            continue
        for index in range(rng.randrange(4)):
            target = rng.choice(visible)
            may_mention = target.package != package or target.index < step
            way = rng.choice(HIDDEN_WAYS + (PLAIN_WAYS if may_mention else []))
            code = draw_access(rng, target, package)
            if target == own and own.kind in REFERENCES:  # It's still nil, so there's nothing behind it.
                code = f"_ = V{step}; {logged('read', name_of(own), name_of(own))}"
            declaration, call = (re.sub(r"\b([ft])_", rf"\g<1>{step}x{index}", part).replace("CODE", code) for part in way)
            files[file].append(declaration)
            calls.append("{ " + call + " }")
        position = f"{folder_of(package)}{file}:{len(files[file]) + 1}"
        body = [f'println("step {position} {name_of(own) if own else "init"}")'] + calls
        if own:
            type_, value = KINDS[own.kind]
            value = value.replace("TARGET", f"V{own.target.index}" if own.target else "")
            ending = [logged("write", name_of(own), name_of(own)), f"return {value} }}()"]
            files[file] += [f"var V{step} = func() {type_} {{"] + body + ending
        else:
            files[file] += ["func init() {"] + body + ["}"]
    return files


def folder_of(package):
    return "" if package == "main" else package + "/"


def write_module(rng, folder):
    """Writes a main package and its libraries, which may import each other, and returns them all."""
    packages = rng.sample(LIBRARIES, rng.randint(1, len(LIBRARIES))) + ["main"]
    variables = {package: draw_variables(rng, package) for package in packages}
    for at, package in enumerate(packages):
        imports = [path for path in packages[:at] if package == "main" or rng.randrange(2)]
        (folder / folder_of(package)).mkdir(parents=True, exist_ok=True)
        for name, lines in draw_package(rng, package, imports, variables).items():
            (folder / folder_of(package) / name).write_text("\n".join(lines) + "\n", encoding="utf-8")
    (folder / "go.mod").write_text(f"module {MODULE}\ngo 1.23\n")
    return packages


Step = namedtuple("Step", "position variable acts")


def really_run(folder):
    """Returns the steps in the order that they ran."""
    steps = []
    done = subprocess.run(["go", "run", "-ldflags=-s -w", "."], cwd=folder, stderr=subprocess.PIPE, encoding="utf-8")
    assert done.returncode == 0, done.stderr
    for word, name, *rest in map(str.split, done.stderr.splitlines()):
        if word == "step":
            steps.append(Step(name, rest[0], set()))
        else:
            steps[-1].acts.add(Act(word, name, tuple(rest)))
    return steps


def renamed_orders(folder, packages):
    """Returns where each step ran under each rename. Every package is renamed at once, to save time."""
    orders = {}
    for file, past in permutations(FILES, 2):
        name = chr(ord(past[0]) + (1 if file < past else -1)) + ".go"
        folders = [folder / folder_of(package) for package in packages]
        for each in folders:
            (each / file).rename(each / name)
        ranks = {step.position: at for at, step in enumerate(really_run(folder))}
        for package, each in zip(packages, folders):
            (each / name).rename(each / file)
            orders[folder_of(package) + file, folder_of(package) + past] = ranks
    return orders


def overlap(a, b):
    return all(x == y for x, y in zip(a.memory, b.memory))


def variable_in(name):
    return re.match(r"\w+\.V\d", name)[0]


def check_timeline(timeline, steps):
    printed = re.findall(r"(\d+)\. .*\((\S+)\)((?:\n {9}.*)*)", timeline)
    assert [(int(number), position) for number, position, _ in printed] == [
        (at + 1, step.position) for at, step in enumerate(steps)]
    for step, (_, _, lines) in zip(steps, printed):
        shown = {(line.split()[0].startswith("read"), name)
                 for line in lines.splitlines() for name in re.findall(r"\w+\.V\d", line)}
        done = {(act.mode == "read", variable_in(act.name)) for act in step.acts}
        assert shown == done - {(False, step.variable)}, step


def events_in(lines):
    """Returns each line's step, mode and name."""
    return [(int(number) - 1, mode, name)
            for number, mode, name in re.findall(r"step (\d+), .*?\), (\w+)s (\S+) at", lines)]


def act_of(steps, event):
    at, mode, name = event
    [act] = [act for act in steps[at].acts if (act.mode, act.name) == (mode, name)]
    return act


def misses(read, write):
    return overlap(read, write) and write.mode != "read" and (read.mode, write.mode) != ("update", "update")


def missed_writes(steps):
    """Yields each early read's step, the read itself and the step of each write that it misses, in order."""
    for (i, earlier), (j, later) in combinations_with_replacement(enumerate(steps), 2):
        # The last thing that an initializer does is to write its variable.
        writes = later.acts if i < j else [Act("write", later.variable, (later.variable,))]
        for read in earlier.acts:
            if read.mode != "write" and any(misses(read, write) for write in writes):
                yield i, read, j


def check_early_reads(section, steps):
    """Returns how many there are."""
    first_writers = {}
    for i, read, j in missed_writes(steps):
        first_writers.setdefault((i, read.mode, read.name), j)
    events = events_in(section)
    reads, writes = events[::2], events[1::2]
    assert sorted((at, name) for at, _, name in reads) == sorted({(at, name) for at, _, name in first_writers})
    for read, write in zip(reads, writes):
        assert first_writers[read] == write[0] and misses(act_of(steps, read), act_of(steps, write)), read
    return len(reads)


def clash(a, b):
    return overlap(a, b) and (a.mode, b.mode) != ("read", "read")


def swaps(orders, rename, earlier, later):
    in_package = all(os.path.dirname(step.position) == os.path.dirname(rename[0]) for step in (earlier, later))
    return in_package and orders[rename][earlier.position] > orders[rename][later.position]


def check_pairs(section, steps, orders):
    """Returns how many are listed."""
    shown = {}
    for file, side, past, lines in re.findall(r"if (\S+) sorted just (\w+) (\S+),.*((?:\n +step.*)+)", section):
        assert (file, past) not in shown and side == ("after" if file < past else "before"), (file, past)
        events = events_in(lines)
        shown[file, past] = [variable_in(name) for _, _, name in events[::2]]
        assert len(set(shown[file, past])) == len(shown[file, past]), (file, past)
        for a, b in zip(events[::2], events[1::2]):
            assert a[0] < b[0] and swaps(orders, (file, past), steps[a[0]], steps[b[0]]), (file, past, a, b)
            assert clash(act_of(steps, a), act_of(steps, b)), (a, b)

    # Every two steps that a rename would swap have each variable that they share under such a rename.
    for (i, earlier), (j, later) in combinations(enumerate(steps), 2):
        renames = [rename for rename in orders if swaps(orders, rename, earlier, later)]
        if renames and earlier.variable == "init":
            renames = [(earlier.position.split(":")[0], later.position.split(":")[0])]
        for variable in {variable_in(a.name) for a in earlier.acts for b in later.acts if renames and clash(a, b)}:
            assert any(variable in shown.get(rename, []) for rename in renames), (i, j, variable)
    return len(shown)


def check_suggestions(folder, packages, steps, orders):
    """They have to be all that really happened, and to make a list that accepts it all."""
    def entry(kind, act, *pair):
        title, name = variable_in(act.name).split(".")
        [package] = [package for package in packages if package.split("/")[-1] == title]
        words = [step.position.split(":")[0] + ":" + step.variable.split(".")[-1] for step in pair]
        return f"{kind} {MODULE}{'' if package == 'main' else '/' + package}.{name} {' '.join(words)}\n"

    entries = {entry("early", read, steps[i], steps[j]) for i, read, j in missed_writes(steps)}
    for earlier, later in combinations(steps, 2):
        if any(swaps(orders, rename, earlier, later) for rename in orders):
            entries |= {entry("order", a, earlier, later) for a in earlier.acts for b in later.acts if clash(a, b)}
    done = explain("--suggest", folder)
    assert (done.stdout, done.returncode) == ("".join(sorted(entries)), 1 if entries else 0)
    (folder / "list").write_text(done.stdout, encoding="utf-8")
    done = explain("--accept", folder / "list", folder)
    assert done.returncode == 0 and done.stdout.endswith("\nEntries that accept nothing\n  none\n")


def explain(*arguments):
    return subprocess.run([os.environ["PROGRAM"], *arguments], stdout=subprocess.PIPE, encoding="utf-8")


def check(seed):
    folder = Path(f"case{seed}")
    try:
        packages = write_module(random.Random(seed), folder)
        steps = really_run(folder)
        orders = renamed_orders(folder, packages)
        done = explain(folder)
        timeline, early, pairs = done.stdout.split("\n\n")
        check_timeline(timeline, steps)
        found = Counter(early_reads=check_early_reads(early, steps), pairs=check_pairs(pairs, steps, orders))
        assert done.returncode == (1 if any(found.values()) else 0)
        check_suggestions(folder, packages, steps, orders)
        return found
    except Exception as failure:
        raise AssertionError(f"the program in {folder} isn't explained as it ran") from failure


os.environ["GOROOT"] = subprocess.check_output(["go", "env", "GOROOT"], text=True).strip()
os.environ["GOCACHE"] = os.path.abspath("cache")
cases = int(os.environ.get("CASES", 15))
totals = check(0)  # This one fills Go's cache for the rest.
with ThreadPoolExecutor(3) as pool:
    totals = sum(pool.map(check, range(1, cases)), totals)
print(dict(totals))
assert min(totals["early_reads"], totals["pairs"]) >= cases, "the programs have too little to find"
