#!/usr/bin/env python3
"""Runs calls of the real standard library, and compares what they did with $PROGRAM's timeline."""
import os
import re
import subprocess
import sys
from pathlib import Path

HEADER = """package main
import ("encoding/json"; "encoding/xml"; "fmt"; "reflect"; "slices")
var probed bool
func probe() { probed = true }
type Level int
func (Level) String() string { probe(); return "" }
func (Level) MarshalText() ([]byte, error) { probe(); return nil, nil }
func (*Level) UnmarshalText([]byte) error { probe(); return nil }
type Tag int
func (*Tag) UnmarshalXML(d *xml.Decoder, _ xml.StartElement) error { probe(); return d.Skip() }"""

# Each way to hold a Level: a type, a value of it, and that in JSON.
HOLDERS = [
    ("Level", "(0)", '"a"'),
    ("[]Level", "{0}", '["a"]'),
    ("[1]Level", "{}", '["a"]'),
    ("map[int]Level", "{0: 0}", '{"0": "a"}'),
    ("map[Level]int", "{0: 0}", '{"a": 0}'),
    ("struct{ X Level }", "{}", '{"X": "a"}'),
    ("struct{ x Level }", "{}", '{"x": "a"}'),
    ("struct{ X *Level }", "{new(Level)}", '{"X": "a"}'),
    ("struct{ X any }", "{new(Level)}", '{"X": "a"}'),
    ("[]struct{ X [1]Level }", "{{}}", '[{"X": ["a"]}]'),
]

# Statements that may get a library to call probe.
PROBES = [statement for type_, value, text in HOLDERS for statement in [
    f"fmt.Sprint({type_}{value})",
    f"json.Marshal({type_}{value})",
    f"v := {type_}{value}; json.Unmarshal([]byte(`{text}`), &v)",
]] + [
    "fmt.Sprint(struct{ X any }{[]Level{0}})",
    "json.Marshal(struct{ X any }{&[]Level{0}})",
    'json.Unmarshal([]byte(`{"X": ["a"]}`), &struct{ X any }{&[]Level{0}})',
    "xml.Unmarshal([]byte(`<a><X/></a>`), &struct{ X Tag }{})",
    "slices.Contains([]Level{0}, 0)",
    "reflect.TypeOf([]Level{0})",
]


def cases():
    """Yields a line of Go that prints whether its first init function wrote a variable, and the variable."""
    for statement in PROBES:
        yield f"func init() {{ {statement} }}; func init() {{ println(probed); probed = false }}", "probed"


os.environ["GOROOT"] = subprocess.check_output(["go", "env", "GOROOT"], text=True).strip()
os.environ["GOCACHE"] = os.path.abspath("cache")
lines, variables = zip(*cases())
Path("app").mkdir()
Path("app/go.mod").write_text("module example.com/app\ngo 1.23\n")
Path("app/main.go").write_text("\n".join([HEADER, *lines, "func main() {}"]))
ran = subprocess.run(["go", "run", "."], cwd="app", stderr=subprocess.PIPE, text=True)
assert ran.returncode == 0, ran.stderr
report = subprocess.run([os.environ["PROGRAM"], "app"], stdout=subprocess.PIPE, encoding="utf-8").stdout
steps = re.findall(r"\d+\. func init .*((?:\n {9}.*)*)", report)[::2]
assert len(steps) == len(ran.stderr.split()) == len(lines)
wrong = 0
for line, variable, step, wrote in zip(lines, variables, steps, ran.stderr.split()):
    if bool(re.search(rf"writes .*main\.{variable}\b", step)) != (wrote == "true"):
        print(f"Go says {wrote}: {line}")
        wrong += 1
if wrong:
    sys.exit(f"{wrong} of {len(lines)} calls are misjudged")
