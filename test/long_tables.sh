#!/bin/sh
# Runs $PROGRAM on a tree of 1,000 calls and on a flat table of 8,000, each in one init function.
set -eu

mkdir app
echo 'module example.com/app' > app/go.mod

# Takes the variables that have to be found read early.
expect_early() {
  for kind in early order; do
    for name in "$@"; do echo "$kind example.com/app.$name a.go:init b.go:init"; done
  done > expected
  code=0
  timeout 10 "$PROGRAM" --suggest app > out || code=$?
  test "$code" = 1
  diff expected out
}

cat > app/main.go <<'END'
package app

type Menu struct {
	parent *Menu
	items  []*Menu
}

var menus = map[int]*Menu{0: {}}
var count int

func add(id, parent int) {
	menu := &Menu{parent: menus[parent]}
	menu.parent.items = append(menu.parent.items, menu)
	menus[id] = menu
}
END
echo 'package app; func init() { count = len(menus[0].items) }' > app/a.go
awk 'BEGIN {
  print "package app\nfunc init() {"
  for (i = 0; i < 1000; i++) print "add(" i + 1 ", " int(i / 4) ")"
  print "}"
}' > app/b.go
expect_early menus

# Only the last entry leads to the level.
cat > app/main.go <<'END'
package app

type Entry struct {
	Name  string
	Value *int
}

var table = map[string]*Entry{}
var level, other int

func register(e *Entry) {
	if old := table[e.Name]; old != nil {
		panic(old.Name)
	}
	table[e.Name] = e
}
END
echo 'package app; func init() { _, _ = level, other }' > app/a.go
awk 'BEGIN {
  print "package app\nfunc init() {"
  for (i = 1; i < 8000; i++) print "register(&Entry{Name: \"" i "\"})"
  print "register(&Entry{\"level\", &level})\n*table[\"level\"].Value = 80\n}"
}' > app/b.go
expect_early level
