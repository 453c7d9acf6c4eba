#!/bin/sh
# Checks what calls of the real standard library count as reading and writing.
set -eu
GOROOT=$(go env GOROOT)
export GOROOT

mkdir -p app/lib
printf 'module example.com/app\nrequire x.example/lib v1.0.0\nreplace x.example/lib => ./lib\n' > app/go.mod
printf 'package lib\nfunc Fill(to any, keys []string) {}\n' > app/lib/lib.go
cat > app/main.go <<'END'
package main

import (
	"encoding/json"
	"flag"
	"fmt"
	"maps"
	"net/http"
	"regexp"
	"sort"
	"strings"
	"sync"
	"sync/atomic"

	"x.example/lib"
)

type Config struct{ Limits map[string]int }
type Label struct{}

func (Label) String() string   { return name }
func (Label) Set(string) error { name = ""; return nil }
var (
	config  Config
	name    string
	names   []string
	lock    sync.Mutex
	plugins sync.Map
	current atomic.Pointer[Config]
	pattern *regexp.Regexp
	text    strings.Builder
	limits  map[string]int
)

func init() { json.Unmarshal(nil, &config) }
func init() { config.Limits["a"] = 1 }
func init() { flag.StringVar(&name, "name", "", "") }
func init() { _ = fmt.Sprint(Label{}, &config) }
func init() { names, pattern = strings.Fields("b a"), regexp.MustCompile("a") }
func init() { lock.Lock(); defer lock.Unlock(); sort.Strings(names) }
func init() { fmt.Fprint(&text, pattern.MatchString("a")) }
func init() { http.HandleFunc("/", func(http.ResponseWriter, *http.Request) { name = "" }) }
func init() { plugins.Store("a", Label{}); current.Store(&config) }
func init() { plugins.Range(func(_, p any) bool { return p.(fmt.Stringer).String() == "" }) }
func init() { current.Load().Limits = nil }
func init() { limits = maps.Clone(config.Limits); limits["b"] = 2 }
func init() { lib.Fill(&name, names) }
func init() { http.DefaultClient.Timeout = 1 }
func init() { sort.Slice([]*Config{&config}, nil) }
func init() { flag.Var(Label{}, *flag.CommandLine.String("a", "", ""), "") }
func main() {}
END

cat > expected <<'END'
Timeline
  package example.com/app
    1. func init (main.go:35)
         writes main.config
    2. func init (main.go:36)
         reads main.config
         writes main.config
    3. func init (main.go:37)
         writes main.name
    4. func init (main.go:38)
         reads main.config
         reads, behind an interface call, main.name
    5. func init (main.go:39)
         writes main.names, main.pattern
    6. func init (main.go:40)
         reads main.names
         writes main.names
    7. func init (main.go:41)
         reads main.pattern
         writes main.text
    8. func init (main.go:42)
    9. func init (main.go:43)
         writes main.current, main.plugins
    10. func init (main.go:44)
         reads main.plugins
         reads, behind an interface call, main.name
    11. func init (main.go:45)
         reads main.current
         writes main.config
    12. func init (main.go:46)
         reads main.config, main.limits
         writes main.limits
    13. func init (main.go:47)
         reads main.names
         writes main.name
    14. func init (main.go:48)
         reads http.DefaultClient
         writes http.DefaultClient
    15. func init (main.go:49)
    16. func init (main.go:50)
         reads flag.CommandLine
         writes flag.CommandLine
END
"$PROGRAM" app | sed '/^$/,$d' > out
diff expected out
