#!/bin/sh
# Runs $PROGRAM on 100 getters and 100 setters, whose callbacks all go through 100 helpers. Each of
# the first two wraps its callback in two ways.
set -eu

mkdir app
echo 'module example.com/app' > app/go.mod
awk 'BEGIN {
  print "package app\nfunc h100(f func()) { f() }"
  for (i = 0; i < 100; i++) {
    call = "h" i + 1 (i < 2 ? "(func() { f() })" : "(f)")
    print "func h" i "(f func()) { " call "; " call " }"
  }
  for (i = 0; i < 100; i++) {
    print "var v" i " int; func get" i "() { h0(func() { _ = v" i " }) }"
    print "func set" i "() { h0(func() { v" i " = 1 }) }"
    calls = calls "get" i "(); set" i "()\n"
  }
  print "func init() {\n" calls "}\nfunc init() {\n" calls "}"
}' > app/a.go

code=0
"$PROGRAM" app > out || code=$?
test "$code" = 1
test "$(grep -Ec 'reads app\.v([0-9]+) at .*, in app\.get\1 > ' out)" = 100
test "$(grep -Ec 'writes app\.v([0-9]+) at .*, in app\.set\1 > ' out)" = 100
