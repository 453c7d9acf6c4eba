package lower

// A library's code isn't read. What a call of it does is judged by the function's name.

import (
	"go/ast"
	"go/types"
	"regexp"
	"strings"
)

// A judgment says what one call of a library does.
type judgment struct {
	once      onceRole // A call that has one does nothing else.
	receiver  treatment
	arguments []use
	results   []supply
}

// A use is what a library does with one argument. Unless it leaves a function or an interface with
// methods, it calls that.
type use struct {
	how         treatment
	mayBeTarget bool   // It's a decoder's first argument, so firstOfDecoder overrules `how`.
	isList      bool   // It's a variadic list, and the use is of each item.
	passes      supply // of what the library passes when it calls the argument
}

type onceRole int

const (
	noOnce    onceRole = iota
	runsOnce           // It calls its argument, under the sync.Once that's its receiver.
	wrapsOnce          // It returns a function that calls its argument, under a new Once.
)

func onceRoleOf(function *types.Func) onceRole {
	switch function.Origin().FullName() {
	case "(*sync.Once).Do":
		return runsOnce
	case "sync.OnceFunc", "sync.OnceValue", "sync.OnceValues":
		return wrapsOnce
	}
	return noOnce
}

// judge only looks at the types of the arguments and results.
func (p *Program) judge(function *types.Func, arguments, results []operand) judgment {
	if role := onceRoleOf(function); role != noOnce {
		return judgment{once: role}
	}
	habit, declared := p.habitOf(function), function.Origin().Signature()
	judged := judgment{receiver: habit.receiver}
	for i, argument := range arguments {
		use := use{how: habit.rest, passes: p.supplyOf(function, declared.Params().At(i).Type())}
		if i == 0 {
			use.how = habit.first
			use.mayBeTarget = p.isDependencyDecoder(function)
			use.isList = use.mayBeTarget && len(arguments) == 1 && declared.Variadic()
		}
		if use.how == changes && isCollection(argument.typ) && !p.isStandard[function.Pkg().Path()] {
			use.how = looks // A dependency seldom changes a slice or a map.
		}
		judged.arguments = append(judged.arguments, use)
	}
	for i, result := range results {
		t := declared.Results().At(i).Type()
		from := p.supplyOf(function, t)
		if isWrapper(t) && yieldOf(result.typ) == nil {
			from = made
		}
		judged.results = append(judged.results, from)
	}
	return judged
}

// firstOfDecoder returns what a dependency's decoder does with a first argument of this type.
func firstOfDecoder(t types.Type) treatment {
	if isPointer(t) {
		return replaces
	}
	return looks
}

// A habit has the treatment of a receiver, of the first argument, and of the other arguments.
type habit struct{ receiver, first, rest treatment }

func matching(patterns ...string) *regexp.Regexp {
	return regexp.MustCompile("^(" + strings.Join(patterns, "|") + ")$")
}

// The first row that matches applies. A name is like "sort.Ints" or "sync/atomic.Value.Load".
var standardHabits = []struct {
	names *regexp.Regexp
	habit habit
}{
	{matching(`sync\.WaitGroup\.Go`), habit{leaves, looks, looks}},
	{matching(`runtime\.ReadMemStats`, `fmt\.Scan\w*`, `database/sql\.Rows?\.Scan`,
		`syscall\.(Uname|Sysinfo|Getrlimit|Getrusage|Gettimeofday|(S|Fs|Ls)tat(fs)?|Read|Pread)`), habit{changes, replaces, replaces}},
	{matching(`(encoding/pem|unicode/utf16)\.Decode`, `net/url\.URL\.(JoinPath|Parse|ResolveReference)`,
		`math/big\.\w+\.(Text|Bit|CmpAbs|FloatString|ProbablyPrime)`, `net/http\.Header\.Values`), habit{looks, looks, looks}},
	{matching(`math/big\.Int\.FillBytes`, `encoding/base\d+\.Encoding\.Decode`), habit{looks, replaces, looks}},
	{matching(`sync\.(Mutex|RWMutex|WaitGroup|Cond|Pool)\..*`, `reflect\.TypeOf`,
		`net/http\.Handle(Func)?`, `(time|context)\.AfterFunc`, `runtime\..*`, `flag\.(Bool)?Func`,
		`expvar\.Publish`, `(database/sql|encoding/gob|image|crypto)\.Register\w*`), habit{leaves, leaves, leaves}},
	{matching(`net/http\.ServeMux\.Handle(Func)?`, `flag\.FlagSet\.(Bool)?Func`, `container/list\.List\.Push\w+`,
		`sync(/atomic)?\.\w+\.(Store|Swap|CompareAndSwap|LoadOrStore)`), habit{changes, leaves, leaves}},
	{matching(`sync(/atomic)?\.\w+\.Load`), habit{looks, leaves, leaves}},
	{matching(`flag\.(FlagSet\.)?(Var|String)`), habit{changes, leaves, leaves}},
	{matching(`flag\.(FlagSet\.)?\w+Var`), habit{changes, replaces, looks}},
	{matching(`sort\.(Slice|SliceStable|Strings|Ints|Float64s)`, `maps\.(Copy|Insert|DeleteFunc)`,
		`slices\.(Sort|SortFunc|SortStableFunc|Reverse|Insert|Delete\w*|Compact\w*|Replace)`,
		`sync/atomic\.(Add|Store|Swap|CompareAndSwap|And|Or)\w+`, `reflect\.ValueOf`), habit{looks, changes, looks}},
	{matching(`.*\.Unmarshal(WithParams)?`, `fmt\.[FS]scan\w*`, `encoding/binary\.(Read|Decode)`,
		`errors\.As`, `io\.Read(Full|AtLeast)`), habit{changes, looks, replaces}},
	{matching(`.*\.(Read|ReadAt|Decode(Element)?|Put(Uint\d+|Uvarint|Varint)|EncodeRune)`,
		`encoding/(binary|hex|base\d+\.Encoding)\.Encode`), habit{changes, replaces, looks}},
	{matching(`(regexp|time|log|log/slog)\.\w+\.(Set\w*|Unmarshal\w+|GobDecode|Longest)`,
		`math/rand(/v2)?\.\w+\.\w+`), habit{changes, looks, looks}},
	{matching(`(regexp|reflect|time|log|log/slog|os|embed|encoding/base\d+)\.\w+\.\w+`), habit{looks, looks, looks}},
}

var (
	getters  = matching(`(Get|Lookup|Has|Is|Execute)([A-Z]\w*)?`, `Len|String|Bytes|Range|Err|Error|Value|Cmp|Equal|Clone|Front|Back`)
	encoders = matching(`(Marshal|Encode|Sprint|Print|Errorf|Wrap)\w*`)
	decoders = matching(`(Unmarshal|Decode)\w*`)

	// These change their receiver, though they may look like getters.
	actions = matching(`(Must|Try)?(Read|Next|Scan|Token|More|Pop|Shift|Dequeue|Take|Recv|Receive|Remove|Add|New|` +
		`(In|De)c(r|rement)?|Alloc(ate)?|Acquire|Allow|Generate|Init|Load|Reload|Reset|Clear|Flush|Start|Stop|Run)([A-Z]\w*)?`)
)

// isGetter allows for Go's custom of leaving out the "Get": such a method takes nothing, and
// returns data. One that returns a pointer may be handing out a way to change its receiver.
func isGetter(method *types.Func) bool {
	if getters.MatchString(method.Name()) {
		return true
	}
	signature := method.Signature()
	if signature.Params().Len() > 0 || signature.Results().Len() == 0 || actions.MatchString(method.Name()) {
		return false
	}
	result := signature.Results().At(0).Type()
	return !hasPointers(result) || isCollection(result)
}

// isCodec is true of a decoder that's given both the bytes and their target, so that neither is in
// its receiver.
func isCodec(decoder *types.Signature) bool {
	parameters := decoder.Params()
	return parameters.Len() > 1 && types.IsInterface(parameters.At(1).Type()) &&
		types.Identical(parameters.At(0).Type(), types.NewSlice(types.Typ[types.Byte]))
}

func (p *Program) habitOf(function *types.Func) habit {
	name, path := function.Name(), function.Pkg().Path()
	if p.isStandard[path] {
		fullName := path + strings.TrimPrefix(functionName(function), function.Pkg().Name())
		for _, row := range standardHabits {
			if row.names.MatchString(fullName) {
				return row.habit
			}
		}
	}
	usual, isDecoder := habit{changes, changes, changes}, p.isDependencyDecoder(function)
	if p.isStandard[path] || encoders.MatchString(name) {
		usual = habit{changes, looks, looks}
	} else if isDecoder {
		usual = habit{changes, looks, replaces}
	}
	if isGetter(function) || isDecoder && isCodec(function.Signature()) {
		usual.receiver = looks
	}
	return usual
}

// The standard library's decoders are in standardHabits, which knows where each has its target.
func (p *Program) isDependencyDecoder(function *types.Func) bool {
	return !p.isStandard[function.Pkg().Path()] && decoders.MatchString(function.Name())
}

// These packages have nothing of their own to put in an `any`.
var containers = matching(`sync(/atomic)?`, `container/\w+`, `context`)

// supplyOf returns how a function comes by a value that it hands out, given that value's type in
// the function's declaration. Generic code that takes values of its type parameters passes them on.
func (p *Program) supplyOf(function *types.Func, declared types.Type) supply {
	signature := function.Origin().Signature()
	isGiven := isGeneric(declared) && (signature.Recv() != nil || isGeneric(signature.Params()))
	if containers.MatchString(function.Pkg().Path()) || isGiven && !decoders.MatchString(function.Name()) {
		return passedOn
	}
	return made
}

// isWrapper is true of a `func() T` or a `Store[T]`, which is the library's own though T isn't.
func isWrapper(declared types.Type) bool {
	_, isParameter := declared.(*types.TypeParam)
	return !isParameter && isGeneric(declared) && (isFunction(declared) || types.IsInterface(declared))
}

var cgoConversions = matching(`C\.(GoStringN?|GoBytes|CBytes)`)

// modeInC returns what a function in C may do to the targets of its arguments.
func modeInC(function ast.Expr) Mode {
	if cgoConversions.MatchString(types.ExprString(function)) {
		return Read
	}
	return Update
}
