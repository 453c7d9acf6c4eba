#!/bin/sh
# Runs the built program, $PROGRAM, on real files and against Go's real standard library.
set -eu
GOROOT=$(go env GOROOT)
export GOROOT

mkdir app
echo 'module example.com/app' > app/go.mod
cat > app/main.go <<'END'
package main

import "net/http"

var client = http.Client{}

func main() {}
END
"$PROGRAM" app > out
grep -F '1. var client (main.go:5)' out

code=0
"$PROGRAM" missing 2> err || code=$?
test "$code" = 2
grep -F 'no such file or folder' err

# A list has to be text.
printf '# \377\n' > list
code=0
"$PROGRAM" --accept list app > out 2> err || code=$?
test "$code" = 2
test ! -s out
grep -F "isn't UTF-8" err

# A file's name needn't be.
echo 'package main; var level int; func init() { level = 1 }' > app/a.go
echo 'package main; func init() { level = 2 }' > "app/$(printf '\377').go"
"$PROGRAM" --suggest app > list || test $? = 1
echo 'order example.com/app.level a.go:init %FF.go:init' | diff - list
"$PROGRAM" --accept list app > out

# The README shows the example's whole report.
project=$(dirname "$0")/..
code=0
"$PROGRAM" "$project/example" > out || code=$?
test "$code" = 1
awk '/^```/ { inside = !inside; next } inside' "$project/README.md" | diff - out

# It gates the example with a list too.
"$PROGRAM" --suggest "$project/example" > list || test $? = 1
"$PROGRAM" --accept list "$project/example" > out
