#!/bin/sh
# Runs $PROGRAM on 2,000 packages that each register, with a check for duplicates 500 calls down.
# Only the first also looks somebody up.
set -eu

mkdir -p app/registry
echo 'module example.com/app' > app/go.mod
mkdir $(seq -f 'app/p%g' 0 1999)
awk 'BEGIN {
  registry = "app/registry/registry.go"
  print "package registry\nvar plugins = map[int]bool{}" > registry
  print "func Register(k int) { if !Has500(k) { plugins[k] = true } }" > registry
  print "func Has0(k int) bool { return plugins[k] }" > registry
  for (i = 1; i <= 500; i++) print "func Has" i "(k int) bool { return Has" i - 1 "(k) }" > registry

  print "package app" > "app/a.go"
  for (i = 0; i < 2000; i++) {
    print "import _ \"example.com/app/p" i "\"" > "app/a.go"
    file = "app/p" i "/p.go"
    print "package p" i "\nimport \"example.com/app/registry\"" > file
    print "func init() { registry.Register(" i ")" (i ? "" : "; registry.Has1(1)") " }" > file
    close(file)
  }
}'

cat > expected <<'END'
Early reads
  registry.plugins[…]
    step 2, func init (p0/p.go:3), reads registry.plugins[…] at registry/registry.go:4, in registry.Has1 > registry.Has0
    step 3, func init (p1/p.go:3), writes registry.plugins[…] at registry/registry.go:3, in registry.Register

END
code=0
"$PROGRAM" app > out || code=$?
test "$code" = 1
sed -n '/^Early reads/,/^$/p' out | diff expected -

# That one read misses the write of each of the others.
"$PROGRAM" --suggest app > list || test $? = 1
test "$(grep -c '^early example.com/app/registry.plugins p0/p.go:init ' list)" = 1999
"$PROGRAM" --accept list app > out
