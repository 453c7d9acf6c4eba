package lower

// Interfaces and function values. Both are pointers to a box, which is an object with methods.

import (
	"fmt"
	"go/ast"
	"go/token"
	"go/types"
)

// callMethod is the one method of a function value.
const callMethod = "()"

// A box keeps its value in a part that's named for the type, so asserting another type finds nothing.
type boxedPart struct{ typ types.Type }

func (b *builder) contents(box Register, t types.Type) operand {
	return operand{b.part(box, b.partID(boxedPart{b.canonical(t)}, "")), t}
}

// canonical returns the same value for all identical types, so that they can be a map's keys.
func (p *Program) canonical(t types.Type) types.Type {
	key := roughName(t)
	for _, known := range p.types[key] {
		if types.Identical(known, t) {
			return known
		}
	}
	p.types[key] = append(p.types[key], t)
	return t
}

func roughName(t types.Type) string {
	switch t := types.Unalias(t).(type) {
	case *types.Named:
		return t.Obj().Name()
	case interface{ Elem() types.Type }:
		return "*" + roughName(t.Elem())
	case *types.Tuple:
		name := ""
		for i := range t.Len() {
			name += roughName(t.At(i).Type()) + ","
		}
		return name
	default:
		return fmt.Sprintf("%T", t)
	}
}

func (b *builder) newBox(table int) Register {
	to := b.register()
	b.emit(Allocate{to, &table})
	return to
}

func (p *Program) newTable(methods map[string]int) int {
	p.Tables = append(p.Tables, methods)
	return len(p.Tables) - 1
}

// box converts a value to an interface.
func (b *builder) box(value operand) Register {
	t := b.canonical(types.Default(value.typ))
	if types.IsInterface(t) || t == types.Typ[types.UntypedNil] || t == invalid {
		return value.register
	}
	table, ok := b.tableIDs[t]
	if !ok {
		table = b.newTable(map[string]int{})
		b.tableIDs[t] = table
		b.addTreatments(b.Tables[table], t)
		methods := types.NewMethodSet(t)
		for i := range methods.Len() {
			method := methods.At(i).Obj().(*types.Func)
			b.Tables[table][method.Id()] = b.boxedMethod(t, method)
		}
	}
	box := b.newBox(table)
	b.store(b.contents(box, t).register, value.register)
	return box
}

func (b *builder) assert(value operand, t types.Type) operand {
	if types.IsInterface(t) {
		return operand{value.register, t}
	}
	b.noteAssertion(t)
	return b.load(b.contents(value.register, t))
}

func (b *builder) typeSwitch(s *ast.TypeSwitchStmt) {
	ast.Inspect(s.Body, b.statement)
	if s.Init != nil {
		ast.Inspect(s.Init, b.statement)
	}
	guard, ok := s.Assign.(*ast.AssignStmt)
	if !ok {
		b.value(ast.Unparen(s.Assign.(*ast.ExprStmt).X).(*ast.TypeAssertExpr).X)
		return
	}
	value := b.value(ast.Unparen(guard.Rhs[0]).(*ast.TypeAssertExpr).X)
	for _, clause := range s.Body.List {
		if variable, ok := b.info.Implicits[clause].(*types.Var); ok {
			place := b.variable(variable)
			b.store(place.register, b.assert(value, place.typ).register)
		}
	}
}

// helper adds a function that isn't in the source. Its body gets the receiver and the arguments.
func (p *Program) helper(signature *types.Signature, body func(*builder, Register, []operand) []operand) int {
	id, b := p.newFunction(nil, nil)
	b.function.Parameters = b.registers(1 + signature.Params().Len())
	var arguments []operand
	for i, parameter := range b.function.Parameters[1:] {
		arguments = append(arguments, operand{parameter, signature.Params().At(i).Type()})
	}
	results := body(b, b.function.Parameters[0], arguments)
	for i := range signature.Results().Len() {
		b.function.Results = append(b.function.Results, nth(results, i).register)
	}
	return id
}

// boxedMethod returns a function that calls a method of the value in a box.
func (p *Program) boxedMethod(t types.Type, method *types.Func) int {
	return p.helper(method.Signature(), func(b *builder, box Register, arguments []operand) []operand {
		// A box never changes, so reading it needn't count, and reading a copy doesn't.
		target := b.method(b.spill(b.load(b.contents(box, t))), method, token.NoPos)
		return b.invoke(target, arguments, method.Signature().Results(), token.NoPos)
	})
}

func (b *builder) closure(function int) Register {
	box := b.newBox(b.newTable(map[string]int{callMethod: function}))
	b.function.Callbacks = append(b.function.Callbacks, box)
	b.function.makesCallback = true
	return box
}

// functionValue evaluates f, x.Method or T.Method, where it isn't called.
func (b *builder) functionValue(e ast.Expr, function *types.Func) Register {
	signature := b.typeOf(e).(*types.Signature)
	if b.isMethodExpression(e) {
		return b.closure(b.helper(signature, func(b *builder, _ Register, arguments []operand) []operand {
			target := b.method(b.spill(arguments[0]), function, token.NoPos)
			return b.invoke(target, arguments[1:], signature.Results(), token.NoPos)
		}))
	}
	target := b.callee(e)
	if function.Signature().Recv() == nil {
		return b.closure(b.helper(signature, func(b *builder, _ Register, arguments []operand) []operand {
			return b.invoke(target, arguments, signature.Results(), token.NoPos)
		}))
	}
	box := b.closure(b.boxedMethod(target.receiver.typ, target.function))
	b.store(b.contents(box, target.receiver.typ).register, target.receiver.register)
	return box
}

func (b *builder) isMethodExpression(e ast.Expr) bool {
	selector, ok := ast.Unparen(e).(*ast.SelectorExpr)
	return ok && b.info.Types[selector.X].IsType()
}

// functionLiteral puts the addresses of the variables that a function captures in its box.
func (b *builder) functionLiteral(e *ast.FuncLit) Register {
	name := "func literal"
	id, inner := b.newFunction(&name, b.info)
	inner.enclosing, inner.bound = e, b.bound
	inner.body(b.info.TypeOf(e).(*types.Signature), e.Body)
	box := b.closure(id)
	for _, variable := range inner.captured {
		b.storePart(box, b.capturedPart(variable), b.variable(variable).register)
	}
	return box
}

func (p *Program) capturedPart(variable *types.Var) int {
	return p.partID(variable, "{"+variable.Name()+"}")
}

// yielded calls an iterator function, and returns the values that it passes to yield.
func (b *builder) yielded(iterator operand, pos token.Pos) (items []operand) {
	yield := b.bound.underlying(iterator.typ).(*types.Signature).Params().At(0).Type().Underlying().(*types.Signature)
	box := b.closure(b.helper(yield, func(b *builder, box Register, arguments []operand) []operand {
		for i, argument := range arguments {
			b.storePart(box, b.partID(i, ""), argument.register)
		}
		return nil
	}))
	b.invoke(callee{receiver: iterator}, []operand{{box, yield}}, nil, pos)
	for i := range yield.Params().Len() {
		items = append(items, b.load(operand{b.part(box, b.partID(i, "")), yield.Params().At(i).Type()}))
	}
	return items
}
