package lower

// A library's code isn't read. What a call of it does is judged by the function's name.

import (
	"go/ast"
	"go/types"
	"regexp"
	"strings"
)

// A treatment is what a library does to all that a value points at.
type treatment string

const (
	leaves   treatment = "leaves"   // It may keep the value, but doesn't look inside.
	looks    treatment = "looks"    // It reads.
	changes  treatment = "changes"  // It updates.
	replaces treatment = "replaces" // It writes, and may add new objects, as a decoder does.
	creates  treatment = "creates"  // It only adds new objects, as for a result.
	repacks  treatment = "repacks"  // It creates, but leaves interfaces to hold what it was given.
	consults treatment = "consults" // It replaces through a pointer, and looks at anything else.

	// What a library does with a value of any type. These call the soughtMethods of each part too.
	encodes treatment = "encodes" // It looks.
	decodes treatment = "decodes" // It replaces.
)

// The methods that fmt, encoding/json and the like look for.
var soughtMethods = map[treatment]*regexp.Regexp{
	encodes: matching(`String|Error|Format|GoString|LogValue|GobEncode|Marshal\w+`),
	decodes: matching(`GobDecode|Unmarshal\w+`),
}

// plain returns the treatment that does the same, but calls no methods.
func (how treatment) plain() treatment {
	switch how {
	case encodes:
		return looks
	case decodes:
		return replaces
	}
	return how
}

// forType settles what `consults` means. For an interface, that depends on what's in it.
func (how treatment) forType(t types.Type) treatment {
	switch {
	case how != consults || types.IsInterface(t):
		return how
	case isPointer(t):
		return replaces
	}
	return looks
}

// A habit has the treatment of a receiver, of the first argument, and of the other arguments.
// Unless it leaves an argument, it calls that function, or that interface's methods.
type habit struct{ receiver, first, rest treatment }

func matching(patterns ...string) *regexp.Regexp {
	return regexp.MustCompile("^(" + strings.Join(patterns, "|") + ")$")
}

// The first row that matches applies. A name is like "sort.Ints" or "sync/atomic.Value.Load".
var standardHabits = []struct {
	names *regexp.Regexp
	habit habit
}{
	{matching(`sync\.WaitGroup\.Go`), habit{leaves, looks, looks}},
	{matching(`runtime\.ReadMemStats`, `fmt\.Scan\w*`, `database/sql\.Rows?\.Scan`,
		`syscall\.(Uname|Sysinfo|Getrlimit|Getrusage|Gettimeofday|(S|Fs|Ls)tat(fs)?|Read|Pread)`), habit{changes, replaces, replaces}},
	{matching(`(encoding/pem|unicode/utf16)\.Decode`, `net/url\.URL\.(JoinPath|Parse|ResolveReference)`,
		`math/big\.\w+\.(Text|Bit|CmpAbs|FloatString|ProbablyPrime)`, `net/http\.Header\.Values`), habit{looks, looks, looks}},
	{matching(`math/big\.Int\.FillBytes`, `encoding/base\d+\.Encoding\.Decode`), habit{looks, replaces, looks}},
	{matching(`sync\.(Mutex|RWMutex|WaitGroup|Cond|Pool)\..*`, `reflect\.TypeOf`,
		`net/http\.Handle(Func)?`, `(time|context)\.AfterFunc`, `runtime\..*`, `flag\.(Bool)?Func`,
		`expvar\.Publish`, `(database/sql|encoding/gob|image|crypto)\.Register\w*`), habit{leaves, leaves, leaves}},
	{matching(`net/http\.ServeMux\.Handle(Func)?`, `flag\.FlagSet\.(Bool)?Func`, `container/list\.List\.Push\w+`,
		`sync(/atomic)?\.\w+\.(Store|Swap|CompareAndSwap|LoadOrStore)`), habit{changes, leaves, leaves}},
	{matching(`sync(/atomic)?\.\w+\.Load`), habit{looks, leaves, leaves}},
	{matching(`flag\.(FlagSet\.)?(Var|String)`), habit{changes, leaves, leaves}},
	{matching(`flag\.(FlagSet\.)?\w+Var`), habit{changes, replaces, looks}},
	{matching(`sort\.(Slice|SliceStable|Strings|Ints|Float64s)`, `maps\.(Copy|Insert|DeleteFunc)`,
		`slices\.(Sort|SortFunc|SortStableFunc|Reverse|Insert|Delete\w*|Compact\w*|Replace)`,
		`sync/atomic\.(Add|Store|Swap|CompareAndSwap|And|Or)\w+`, `reflect\.ValueOf`), habit{looks, changes, looks}},
	{matching(`.*\.Unmarshal(WithParams)?`, `fmt\.[FS]scan\w*`, `encoding/binary\.(Read|Decode)`,
		`errors\.As`, `io\.Read(Full|AtLeast)`), habit{changes, looks, replaces}},
	{matching(`.*\.(Read|ReadAt|Decode(Element)?|Put(Uint\d+|Uvarint|Varint)|EncodeRune)`,
		`encoding/(binary|hex|base\d+\.Encoding)\.Encode`), habit{changes, replaces, looks}},
	{matching(`(regexp|time|log|log/slog)\.\w+\.(Set\w*|Unmarshal\w+|GobDecode|Longest)`,
		`math/rand(/v2)?\.\w+\.\w+`), habit{changes, looks, looks}},
	{matching(`(regexp|reflect|time|log|log/slog|os|embed|encoding/base\d+)\.\w+\.\w+`), habit{looks, looks, looks}},
}

var (
	getters  = matching(`(Get|Lookup|Has|Is|Execute)([A-Z]\w*)?`, `Len|String|Bytes|Range|Err|Error|Value|Cmp|Equal|Clone|Front|Back`)
	encoders = matching(`(Marshal|Encode|Sprint|Print|Errorf|Wrap)\w*`)
	decoders = matching(`(Unmarshal|Decode)\w*`)

	// These change their receiver, though they may look like getters.
	actions = matching(`(Must|Try)?(Read|Next|Scan|Token|More|Pop|Shift|Dequeue|Take|Recv|Receive|Remove|Add|New|` +
		`(In|De)c(r|rement)?|Alloc(ate)?|Acquire|Allow|Generate|Init|Load|Reload|Reset|Clear|Flush|Start|Stop|Run)([A-Z]\w*)?`)
)

// isGetter allows for Go's custom of leaving out the "Get": such a method takes nothing, and
// returns data. One that returns a pointer may be handing out a way to change its receiver.
func isGetter(method *types.Func) bool {
	if getters.MatchString(method.Name()) {
		return true
	}
	signature := method.Signature()
	if signature.Params().Len() > 0 || signature.Results().Len() == 0 || actions.MatchString(method.Name()) {
		return false
	}
	result := signature.Results().At(0).Type()
	return !hasPointers(result) || isCollection(result)
}

// isCodec is true of a decoder that's given both the bytes and their target, so that neither is in
// its receiver.
func isCodec(decoder *types.Signature) bool {
	parameters := decoder.Params()
	return parameters.Len() > 1 && types.IsInterface(parameters.At(1).Type()) &&
		types.Identical(parameters.At(0).Type(), types.NewSlice(types.Typ[types.Byte]))
}

func (p *Program) habitOf(function *types.Func) habit {
	name, path := function.Name(), function.Pkg().Path()
	if p.isStandard[path] {
		fullName := path + strings.TrimPrefix(functionName(function), function.Pkg().Name())
		for _, row := range standardHabits {
			if row.names.MatchString(fullName) {
				return row.habit
			}
		}
	}
	usual := habit{changes, changes, changes}
	if p.isStandard[path] || encoders.MatchString(name) {
		usual = habit{changes, looks, looks}
	} else if decoders.MatchString(name) {
		usual = habit{changes, consults, replaces}
	}
	if isGetter(function) || usual.first == consults && isCodec(function.Signature()) {
		usual.receiver = looks
	}
	return usual
}

// These packages have nothing of their own to put in an `any`.
var containers = matching(`sync(/atomic)?`, `container/\w+`, `context`)

// supplyOf returns how a function comes by a value that it hands out, given that value's type in
// the function's declaration. Generic code that takes values of its type parameters passes them on.
func (p *Program) supplyOf(function *types.Func, declared types.Type) treatment {
	signature := function.Origin().Signature()
	isGiven := isGeneric(declared) && (signature.Recv() != nil || isGeneric(signature.Params()))
	if containers.MatchString(function.Pkg().Path()) || isGiven && !decoders.MatchString(function.Name()) {
		return repacks
	}
	return creates
}

// isWrapper is true of a `func() T` or a `Store[T]`, which is the library's own though T isn't.
func isWrapper(declared types.Type) bool {
	_, isParameter := declared.(*types.TypeParam)
	return !isParameter && isGeneric(declared) && (isFunction(declared) || types.IsInterface(declared))
}

var cgoConversions = matching(`C\.(GoStringN?|GoBytes|CBytes)`)

// modeInC returns what a function in C may do to the targets of its arguments.
func modeInC(function ast.Expr) Mode {
	if cgoConversions.MatchString(types.ExprString(function)) {
		return Read
	}
	return Update
}
