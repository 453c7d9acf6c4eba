#!/usr/bin/env python3
"""Runs calls of the real standard library, and compares what they did with $PROGRAM's timeline."""
import os
import re
import subprocess
import sys
from pathlib import Path

HEADER = """package main
import ("bytes"; "encoding/base64"; "encoding/binary"; "encoding/hex"; "encoding/json"; "encoding/pem"; "encoding/xml"; "fmt")
import ("log"; "log/slog"; "maps"; "math/big"; "math/rand"; "net/url"; "reflect"; "regexp"; "runtime"; "slices")
import ("strings"; "sync/atomic"; "syscall"; "time"; "unicode/utf16")
var probed bool
func probe() { probed = true }
type Hooks = map[int]func()
func hooks(yield func(func()) bool) { yield(probe) }
type Level int
func (Level) String() string { probe(); return "" }
func (Level) MarshalText() ([]byte, error) { probe(); return nil, nil }
func (*Level) UnmarshalText([]byte) error { probe(); return nil }
type Tag int
func (*Tag) UnmarshalXML(d *xml.Decoder, _ xml.StartElement) error { probe(); return d.Skip() }"""

# Each way to hold a Level: a type, a value of it, and that in JSON.
HOLDERS = [
    ("Level", "(0)", '"a"'),
    ("[]Level", "{0}", '["a"]'),
    ("[1]Level", "{}", '["a"]'),
    ("map[int]Level", "{0: 0}", '{"0": "a"}'),
    ("map[Level]int", "{0: 0}", '{"a": 0}'),
    ("struct{ X Level }", "{}", '{"X": "a"}'),
    ("struct{ x Level }", "{}", '{"x": "a"}'),
    ("struct{ X *Level }", "{new(Level)}", '{"X": "a"}'),
    ("struct{ X any }", "{new(Level)}", '{"X": "a"}'),
    ("[]struct{ X [1]Level }", "{{}}", '[{"X": ["a"]}]'),
]

# Statements that may get a library to call probe.
PROBES = [statement for type_, value, text in HOLDERS for statement in [
    f"fmt.Sprint({type_}{value})",
    f"json.Marshal({type_}{value})",
    f"v := {type_}{value}; json.Unmarshal([]byte(`{text}`), &v)",
]] + [
    "fmt.Sprint(struct{ X any }{[]Level{0}})",
    "json.Marshal(struct{ X any }{&[]Level{0}})",
    'json.Unmarshal([]byte(`{"X": ["a"]}`), &struct{ X any }{&[]Level{0}})',
    "xml.Unmarshal([]byte(`<a><X/></a>`), &struct{ X Tag }{})",
    "slices.Contains([]Level{0}, 0)",
    "reflect.TypeOf([]Level{0})",

    # These get a function back from a library, and may call it.
    "m := Hooks{}; maps.Copy(m, Hooks{0: probe}); m[0]()",
    "m := Hooks{0: func() {}}; maps.Copy(Hooks{1: probe}, m); m[0]()",
    "m := Hooks{}; maps.Insert(m, maps.All(Hooks{0: probe})); m[0]()",
    "maps.Clone(Hooks{0: probe})[0]()",
    "maps.Collect(slices.All([]func(){probe}))[0]()",
    "for f := range maps.Values(Hooks{0: probe}) { f() }",
    "for range maps.Values(Hooks{0: probe}) {}",
    "for _, f := range slices.Backward([]func(){probe}) { f() }",
    "for k := range maps.Keys(map[fmt.Stringer]int{Level(0): 0}) { _ = k.String() }",
    "for k := range maps.Clone(map[fmt.Stringer]int{Level(0): 0}) { _ = k.String() }",
    "slices.Collect(maps.Values(Hooks{0: probe}))[0]()",
    "slices.Collect(hooks)[0]()",
    "slices.Collect(hooks)",
    "slices.Concat([]func(){probe}, nil)[0]()",
    "slices.Insert([]func(){}, 0, probe)[0]()",
    "for c := range slices.Chunk([]func(){probe}, 1) { c[0]() }",
]

# The value of a variable, and statements that may change it.
USES = {
    "[]byte{9, 9}": ["pem.Decode(V)", 'hex.Decode(V, []byte("00"))', "hex.EncodeToString(V)", "binary.PutUvarint(V, 1)",
                     "binary.BigEndian.PutUint16(V, 1)", "binary.Decode(V, binary.BigEndian, new(int8))",
                     "binary.Encode(V, binary.BigEndian, int8(1))", "big.NewInt(1).FillBytes(V)"],
    "base64.StdEncoding.Strict()": ['V.Decode(make([]byte, 3), []byte("AAAA"))'],
    "[]uint16{9}": ["utf16.Decode(V)"],
    "int8(9)": ["binary.Decode([]byte{1}, binary.BigEndian, &V)", 'fmt.Sscan("1", &V)', "fmt.Scan(&V)",
                'xml.NewDecoder(strings.NewReader("<a>1</a>")).DecodeElement(&V, nil)'],
    'url.Values{"a": {"b"}}': ["V.Encode()", 'V.Get("a")', 'V.Set("a", "c")', 'V.Del("a")'],
    '&url.URL{Host: "a"}': ["V.Hostname()", "V.Query()", 'V.JoinPath("b")', 'V.Parse("b")', "V.ResolveReference(V)"],
    "big.NewInt(9)": ["V.Int64()", "V.Sign()", "V.Text(10)", "V.Bit(0)", "V.SetInt64(1)", "V.Add(V, V)"],
    "new(slog.LevelVar)": ["V.Level()", "V.Set(4)", 'V.UnmarshalText([]byte("WARN"))'],
    "new(log.Logger)": ["V.Flags()", "V.SetFlags(1)"],
    "time.Time{}": ["V.Add(1)", 'V.UnmarshalText([]byte("2020-01-01T00:00:00Z"))'],
    'regexp.MustCompile("a")': ['V.MatchString("a")', "V.Longest()"],
    'bytes.NewBufferString("a")': ["V.Cap()", "V.ReadByte()", "V.Next(1)", "V.Reset()", 'V.WriteString("b")'],
    'json.NewDecoder(strings.NewReader("[1]"))': ["V.InputOffset()", "V.Token()", "V.More()"],
    "rand.New(rand.NewSource(1))": ["V.Int()", "V.Float64()"],
    "new(atomic.Int32)": ["V.Load()", "V.Add(1)", "V.Store(1)"],
    "syscall.Rlimit{}": ["syscall.Getrlimit(syscall.RLIMIT_NOFILE, &V)"],
    "syscall.Stat_t{}": ['syscall.Stat(".", &V)'],
    "runtime.MemStats{}": ["runtime.ReadMemStats(&V)"],
}


def cases():
    """Yields a line of Go that prints whether its first init function wrote a variable, and the variable."""
    for statement in PROBES:
        yield f"func init() {{ {statement} }}; func init() {{ println(probed); probed = false }}", "probed"
    for at, (value, statement) in enumerate((value, each) for value in USES for each in USES[value]):
        line = f"var V = {value}; func init() {{ {statement} }}; func init() {{ println(!reflect.DeepEqual(V, {value})) }}"
        yield re.sub(r"\bV\b", f"v{at}", line), f"v{at}"


os.environ["GOROOT"] = subprocess.check_output(["go", "env", "GOROOT"], text=True).strip()
os.environ["GOCACHE"] = os.path.abspath("cache")
lines, variables = zip(*cases())
Path("app").mkdir()
Path("app/go.mod").write_text("module example.com/app\ngo 1.23\n")
Path("app/main.go").write_text("\n".join([HEADER, *lines, "func main() {}"]))
ran = subprocess.run(["go", "run", "."], cwd="app", input="1", stderr=subprocess.PIPE, text=True)
assert ran.returncode == 0, ran.stderr
report = subprocess.run([os.environ["PROGRAM"], "app"], stdout=subprocess.PIPE, encoding="utf-8").stdout
steps = re.findall(r"\d+\. func init .*((?:\n {9}.*)*)", report)[::2]
assert len(steps) == len(ran.stderr.split()) == len(lines)
wrong = 0
for line, variable, step, wrote in zip(lines, variables, steps, ran.stderr.split()):
    if bool(re.search(rf"writes .*main\.{variable}\b", step)) != (wrote == "true"):
        print(f"Go says {wrote}: {line}")
        wrong += 1
if wrong:
    sys.exit(f"{wrong} of {len(lines)} calls are misjudged")
