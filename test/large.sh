#!/bin/sh
# Runs $PROGRAM on 300 files that each register a plugin, and 30,000 variables in one chain.
set -eu

mkdir app
echo 'module example.com/app' > app/go.mod
cat > app/a.go <<'END'
package app

type Plugin interface{ Name() string }

var plugins = map[string]Plugin{}
var v0 = 1

func register(p Plugin) { plugins[p.Name()] = p }
END
awk 'BEGIN {
  for (i = 0; i < 300; i++) {
    file = "app/p" i ".go"
    print "package app\ntype T" i " int\nfunc (T" i ") Name() string { return \"\" }" > file
    print "func init() { register(T" i "(0)) }" > file
    for (v = 100 * i; v < 100 * (i + 1); v++) print "var v" v + 1 " = v" v " + 1" > file
    close(file)
  }
}'

code=0
"$PROGRAM" app > out || code=$?
test "$code" = 1
grep -qF '30302. func init' out
test "$(grep -c 'would swap' out)" = $((300 * 299 / 2))

# One line accepts all those pairs, and so does a line for each.
echo 'any-order example.com/app.plugins' > short
"$PROGRAM" --accept short app > out
"$PROGRAM" --suggest app > long || test $? = 1
test "$(grep -c '^order ' long)" = $((300 * 299 / 2))
"$PROGRAM" --accept long app > again
diff out again

# They do the same with the variable's short name.
for list in short long; do
  sed 's| example.com/app.plugins| app.plugins|' $list > by_name
  "$PROGRAM" --accept by_name app > again
  diff out again
done
