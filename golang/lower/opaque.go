package lower

// An opaque value is one that a library puts in an interface or a function value. Its type isn't
// known, so one box stands for them all, and has each type's value and each method that the module
// asks for.

import (
	"fmt"
	"go/token"
	"go/types"
	"slices"
)

// An origin is an interface type, whether it's a decoder that fills it, and where it is.
type origin struct {
	typ       types.Type
	isDecoded bool
	nesting   nesting
}

// A nesting is the last field on the way to an `any`, and how many others lie in between. What a
// call puts in an `any` is told apart by that.
type nesting struct {
	field *types.Var
	depth int
}

// Data may be nested without end, so the values at this depth stand for all that's below them.
const maxNesting = 3

func (b *builder) nestedIn(outer nesting) *builder {
	inner := *b
	inner.nesting = outer
	return &inner
}

// nestingFor leaves the nesting out where it wouldn't matter, so that treaters can be shared.
func (b *builder) nestingFor(t types.Type, from supply) nesting {
	for range maxNesting {
		if container, ok := t.Underlying().(interface{ Elem() types.Type }); ok {
			t = container.Elem()
		}
	}
	if isAny(t) && from.fillsInterfaces() {
		return b.nesting
	}
	return nesting{}
}

// An opaqueTable has the methods of one origin's boxes. They grow as more of the module is lowered.
type opaqueTable struct {
	origin
	id         int
	treatments map[treatment]*builder
}

// opaqueBox returns an empty box, which the treatment's method then fills.
func (b *builder) opaqueBox(t types.Type, from supply) Register {
	return b.newBox(b.opaqueTableOf(origin{b.canonical(t), from == decoded, b.nestingFor(t, from)}).id)
}

func (p *Program) opaqueTableOf(from origin) *opaqueTable {
	for _, table := range p.opaqueTables {
		if table.origin == from {
			return table
		}
	}
	methods := map[string]int{}
	table := &opaqueTable{from, p.newTable(methods), map[treatment]*builder{}}
	for _, how := range []treatment{creates, looks, changes, replaces} {
		methods[how.method()] = p.helper(noArguments, func(b *builder, _ Register, _ []operand) []operand {
			table.treatments[how] = b.nestedIn(nesting{from.nesting.field, min(from.nesting.depth+1, maxNesting)})
			return nil
		})
	}
	methods[firstOfDecoderMethod] = methods[looks.method()]
	p.opaqueTables = append(p.opaqueTables, table)
	for _, t := range p.assertions {
		p.addContents(table, t)
	}
	for _, call := range p.opaqueCalls {
		p.addMethod(table, call)
	}
	return table
}

// noteAssertion is for a type that the module looks for in an interface.
func (p *Program) noteAssertion(t types.Type) {
	t = p.canonical(t)
	if !hasPointers(t) || slices.Contains(p.assertions, t) {
		return
	}
	p.assertions = append(p.assertions, t)
	for _, table := range p.opaqueTables {
		p.addContents(table, t)
	}
}

func (p *Program) addContents(table *opaqueTable, t types.Type) {
	if !types.AssignableTo(t, table.typ) {
		return
	}
	// Has the box's method for one treatment apply another to its value of this type.
	add := func(method, how treatment) {
		b := table.treatments[method]
		b.treat(b.contents(b.function.Parameters[0], t), how, token.NoPos)
	}
	switch {
	case !table.isDecoded && !p.mentionsOwn(t):
		add(creates, creates)
	case table.isDecoded && !isCollection(t) && p.isStandard["encoding/gob"]:
		add(replaces, treatment{supply: passedOn}) // Other decoders only make maps and lists.
	}
	// Maps and lists in an `any` are data. Anything else is the library's own state.
	if isCollection(t) && isAny(table.typ) {
		for _, how := range []treatment{looks, changes, replaces} {
			add(how, how)
		}
	}
}

// An opaqueCall is a function that an opaque value stands for, and its signature where it's called.
type opaqueCall struct {
	function  *types.Func
	signature types.Type
}

// callOpaque repeats a call of an interface's method, for the values that a library put there. It
// has a name of its own, so that the call is judged as a direct one, and only the module makes it.
func (b *builder) callOpaque(call Call, method *types.Func) {
	signature := b.bound.apply(method.Signature()).(*types.Signature)
	if !hasPointers(signature.Params()) && !hasPointers(signature.Results()) {
		return
	}
	opaque := opaqueCall{method, b.canonical(signature)}
	if !slices.Contains(b.opaqueCalls, opaque) {
		b.opaqueCalls = append(b.opaqueCalls, opaque)
		for _, table := range b.opaqueTables {
			b.addMethod(table, opaque)
		}
	}
	call.Method, call.IsInterfaceCall = b.methodName(opaque), false
	b.emit(call)
}

func (p *Program) methodName(call opaqueCall) string {
	return fmt.Sprint("opaque ", slices.Index(p.opaqueCalls, call))
}

func (p *Program) addMethod(table *opaqueTable, call opaqueCall) {
	judged, isOwn := call, p.isOwn[call.function.Pkg()]
	found, _, _ := types.LookupFieldOrMethod(table.typ, false, call.function.Pkg(), call.function.Name())
	switch declared, ok := found.(*types.Func); {
	case table.isDecoded, ok && !types.Identical(declared.Type(), call.signature):
		return
	case !ok && isOwn && (!call.function.Exported() || p.mentionsOwn(call.signature)):
		return // No library has such a method.
	case ok && isOwn:
		judged.function = declared
	}
	p.Tables[table.id][p.methodName(call)] = p.standInID(judged)
}

// opaqueFunction returns a function value that's judged by the name of its variable, if it has one.
func (b *builder) opaqueFunction(t types.Type, variable *types.Var) Register {
	signature := b.canonical(t.Underlying()).(*types.Signature)
	key := functionOrigin{variable, signature}
	if _, ok := b.functionTables[key]; !ok {
		function := types.NewFunc(token.NoPos, unknownPackage, "", signature)
		if variable != nil {
			function = types.NewFunc(token.NoPos, variable.Pkg(), variable.Name(), signature)
		}
		methods := map[string]int{}
		b.functionTables[key] = b.newTable(methods)
		methods[callMethod] = b.standInID(opaqueCall{function, signature})
	}
	return b.newBox(b.functionTables[key])
}

type functionOrigin struct {
	variable  *types.Var
	signature *types.Signature
}

var unknownPackage = types.NewPackage("", "")

func (p *Program) standInID(call opaqueCall) int {
	if _, ok := p.standInIDs[call]; !ok {
		p.standInIDs[call] = len(p.Functions)
		signature := call.signature.(*types.Signature)
		p.helper(signature, func(b *builder, box Register, arguments []operand) []operand {
			results := b.operands(signature.Results())
			b.libraryCall(callee{function: call.function, receiver: operand{box, invalid}}, arguments, results, token.NoPos)
			return results
		})
	}
	return p.standInIDs[call]
}
