#!/bin/sh
# Runs $PROGRAM on a step that copies 20,000 variables, and a later one that calls a setter for each.
set -eu

mkdir app
echo 'module example.com/app' > app/go.mod
awk 'BEGIN {
  print "package app"
  for (i = 0; i < 20000; i++) print "var v" i " int; func set" i "() { v" i " = 1 }"
  print "func init() {"
  for (i = 0; i < 20000; i++) print "_ = v" i
  print "}\nfunc init() {"
  for (i = 0; i < 20000; i++) print "set" i "()"
  print "}"
}' > app/a.go

code=0
"$PROGRAM" app > out || code=$?
test "$code" = 1
test "$(grep -Ec 'writes app\.v([0-9]+) at .*, in app\.set\1$' out)" = 20000
