package lower

import (
	"go/ast"
	"go/token"
	"go/types"
	"slices"
)

// A callee is a function and its receiver. With no function, the receiver is a function value.
type callee struct {
	function      *types.Func
	receiver      operand
	typeArguments []types.Type
	isCalledBack  bool // A library makes the call, which for a method is through an interface.
}

func (b *builder) call(e *ast.CallExpr) []operand {
	if b.info.Types[e.Fun].IsType() {
		return []operand{b.convert(b.value(e.Args[0]), b.typeOf(e.Fun), e.Pos())}
	}
	if b.builtinName(e) != "" {
		return []operand{b.builtin(e)}
	}
	target, values := b.callee(e.Fun), b.values(e.Args...)
	signature, ok := b.bound.underlying(b.typeOf(e.Fun)).(*types.Signature)
	if !ok { // It's a function in C.
		for _, value := range values {
			b.touch(value.register, modeInC(e.Fun), e.Lparen)
		}
		return nil
	}
	var arguments []operand
	for i := range signature.Params().Len() {
		t := signature.Params().At(i).Type()
		if signature.Variadic() && i == signature.Params().Len()-1 && !e.Ellipsis.IsValid() {
			arguments = append(arguments, b.slice(t, values[min(i, len(values)):], e.Pos()))
		} else {
			arguments = append(arguments, b.convert(nth(values, i), t, e.Pos()))
		}
	}
	return b.invoke(target, arguments, signature.Results(), e.Lparen)
}

func (b *builder) slice(t types.Type, items []operand, pos token.Pos) operand {
	list := operand{b.allocate(), t}
	elements := b.elements(list)
	for _, item := range items {
		b.store(elements.register, b.convert(item, elements.typ, pos).register)
	}
	return list
}

// nameIn returns the f of f, pkg.f or x.f, with any index after it, and otherwise nil.
func nameIn(e ast.Expr) *ast.Ident {
	switch e := ast.Unparen(e).(type) {
	case *ast.IndexExpr:
		return nameIn(e.X)
	case *ast.IndexListExpr:
		return nameIn(e.X)
	case *ast.Ident:
		return e
	case *ast.SelectorExpr:
		return e.Sel
	}
	return nil
}

func (b *builder) callee(e ast.Expr) callee {
	function, isNamed := b.info.Uses[nameIn(e)].(*types.Func)
	if isNamed && function.Signature().Recv() == nil {
		return callee{function: function, receiver: operand{empty, invalid}, typeArguments: b.bound.applyToAll(b.info.Instances[nameIn(e)].TypeArgs)}
	}
	if selector, ok := ast.Unparen(e).(*ast.SelectorExpr); ok && isNamed && !b.isMethodExpression(e) {
		return b.method(b.address(selector.X), function, selector.Pos())
	}
	return callee{receiver: b.value(e)}
}

// method finds the method with that name for the value in a place, which may be an embedded field's.
func (b *builder) method(place operand, name *types.Func, pos token.Pos) callee {
	found, path, _ := types.LookupFieldOrMethod(place.typ, true, name.Pkg(), name.Name())
	method := found.(*types.Func)
	place = b.fields(place, path[:len(path)-1], pos)
	_, wantsPointer := method.Signature().Recv().Type().Underlying().(*types.Pointer)
	pointer, hasPointer := place.typ.Underlying().(*types.Pointer)
	if wantsPointer && !hasPointer {
		return callee{function: method, receiver: operand{place.register, types.NewPointer(place.typ)}}
	}
	if hasPointer && !wantsPointer {
		place = operand{b.read(place, pos).register, pointer.Elem()}
	}
	return callee{function: method, receiver: b.read(place, pos)}
}

func (b *builder) invoke(target callee, arguments []operand, resultTypes *types.Tuple, pos token.Pos) (results []operand) {
	call := Call{Arguments: []Register{target.receiver.register}, Site: b.optionalSite(pos)}
	for _, argument := range arguments {
		call.Arguments = append(call.Arguments, argument.register)
	}
	call.Results = b.registers(resultTypes.Len())
	for i, register := range call.Results {
		results = append(results, operand{register, resultTypes.At(i).Type()})
	}
	call.noteCarriers(slices.Concat([]operand{target.receiver}, arguments, results))
	switch {
	case target.function == nil:
		call.Method = callMethod
	case types.IsInterface(target.receiver.typ):
		call.Method, call.IsInterfaceCall = target.function.Id(), true
		if !target.isCalledBack {
			b.callOpaque(call, target.function)
		}
	case b.declarations[target.function.Origin()].body != nil:
		call.Function, call.IsInterfaceCall = b.functionID(target), target.isCalledBack
	default:
		b.libraryCall(target, arguments, results, pos)
		return results
	}
	b.emit(call)
	b.noteResults(call, results)
	return results
}

// functionID lowers a function of the module when it's first needed.
func (p *Program) functionID(target callee) int {
	key, bound := p.instanceOf(target)
	if id, ok := p.functionIDs[key]; ok {
		return id
	}
	declaration, name := p.declarations[key.function], functionName(key.function)
	id, b := p.newFunction(&name, declaration.info)
	p.functionIDs[key], b.bound = id, bound
	b.body(key.function.Signature(), declaration.body)
	return id
}

// functionName returns a name such as "config.Load" or "config.Store.Get".
func functionName(function *types.Func) string {
	name := function.Name()
	if receiver := function.Signature().Recv(); receiver != nil && namedIn(receiver.Type()) != nil {
		name = namedIn(receiver.Type()).Obj().Name() + "." + name
	}
	return function.Pkg().Name() + "." + name
}
