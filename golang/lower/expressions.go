package lower

import (
	"go/ast"
	"go/token"
	"go/types"
)

// invalid is the type of whatever comes from C.
var invalid = types.Typ[types.Invalid]

// typeOf returns the type of an expression's first value.
func (b *builder) typeOf(e ast.Expr) types.Type {
	t := b.info.TypeOf(e)
	if tuple, ok := t.(*types.Tuple); ok && tuple.Len() > 0 {
		t = tuple.At(0).Type()
	}
	if t == nil {
		return invalid
	}
	return b.bound.apply(t)
}

// values evaluates a list of expressions, or a single one that has several values.
func (b *builder) values(list ...ast.Expr) (values []operand) {
	for _, e := range list {
		_, isTuple := b.info.TypeOf(e).(*types.Tuple)
		if call, isCall := ast.Unparen(e).(*ast.CallExpr); isCall && isTuple {
			values = append(values, b.call(call)...)
		} else {
			values = append(values, b.value(e))
		}
	}
	return values
}

// nth allows for values that aren't listed: the "ok" of a lookup, and the results of a call to C.
func nth(values []operand, index int) operand {
	if index < len(values) {
		return values[index]
	}
	return operand{empty, invalid}
}

func (b *builder) value(e ast.Expr) operand {
	t := b.typeOf(e)
	if known := b.info.Types[e]; known.Value != nil || known.IsType() {
		return operand{empty, t}
	}
	if function, ok := b.info.Uses[nameIn(e)].(*types.Func); ok {
		return operand{b.functionValue(e, function), t}
	}
	switch e := e.(type) {
	case *ast.ParenExpr:
		return b.value(e.X)
	case *ast.FuncLit:
		return operand{b.functionLiteral(e), t}
	case *ast.TypeAssertExpr:
		return b.assert(b.value(e.X), t)
	case *ast.Ident, *ast.SelectorExpr, *ast.IndexExpr, *ast.StarExpr:
		return b.read(b.address(e), e.Pos())
	case *ast.CompositeLit:
		return b.literal(e, t)
	case *ast.CallExpr:
		return nth(b.call(e), 0)
	case *ast.BinaryExpr:
		b.values(e.X, e.Y)
	case *ast.UnaryExpr:
		if e.Op == token.AND {
			return operand{b.address(e.X).register, t}
		}
		x := b.value(e.X)
		if e.Op == token.ARROW {
			return b.read(b.receive(x, e.Pos()), e.Pos())
		}
	case *ast.SliceExpr:
		for _, bound := range []ast.Expr{e.Low, e.High, e.Max} {
			if bound != nil {
				b.value(bound)
			}
		}
		return b.reslice(e, t)
	}
	return operand{empty, t}
}

// receive takes an item from a channel, and returns its place without reading it.
func (b *builder) receive(channel operand, pos token.Pos) operand {
	queue := b.elements(channel)
	b.touch(queue.register, Update, pos)
	return queue
}

// reslice notes when a slice may stop short of elements that a longer one still has.
func (b *builder) reslice(e *ast.SliceExpr, t types.Type) operand {
	list := operand{b.container(e.X).register, t}
	if e.High == nil || e.Max != nil && types.ExprString(e.Max) == types.ExprString(e.High) {
		return list
	}
	place := b.spill(list)
	b.storePart(place.register, sparePart, list.register)
	return b.load(place)
}

// address returns where an expression's value is, without reading it.
func (b *builder) address(e ast.Expr) operand {
	switch e := e.(type) {
	case *ast.ParenExpr:
		return b.address(e.X)
	case *ast.Ident:
		if variable, ok := b.info.ObjectOf(e).(*types.Var); ok {
			return b.variable(variable)
		}
		return operand{empty, b.typeOf(e)}
	case *ast.StarExpr:
		return operand{b.value(e.X).register, b.typeOf(e)}
	case *ast.SelectorExpr:
		if selection := b.info.Selections[e]; selection != nil && selection.Kind() == types.FieldVal {
			return b.fields(b.address(e.X), selection.Index(), e.Pos())
		}
		if b.info.Uses[e.Sel] == nil { // A value of a C type stands for all its parts.
			return b.address(e.X)
		}
		return b.address(e.Sel)
	case *ast.IndexExpr:
		if b.typeOf(e.X).Underlying() == invalid {
			b.value(e.Index)
			return b.address(e.X)
		}
		container := b.container(e.X)
		key := b.value(e.Index)
		if table, ok := b.bound.underlying(container.typ).(*types.Map); ok {
			b.storePart(container.register, keyPart, b.convert(key, table.Key(), e.Pos()).register)
		}
		return b.elements(container)
	}
	return b.spill(b.value(e))
}

func (b *builder) variable(variable *types.Var) operand {
	t := b.bound.apply(variable.Type())
	if variable.Name() == "_" {
		return operand{empty, t}
	}
	if _, ok := b.locals[variable]; !ok {
		if isPackageVariable(variable) {
			b.locals[variable] = b.register()
			b.emit(Variable{b.locals[variable], b.variableID(variable)})
		} else if b.enclosing != nil && (variable.Pos() < b.enclosing.Pos() || variable.Pos() >= b.enclosing.End()) {
			b.captured = append(b.captured, variable)
			slot := b.part(b.function.Parameters[0], b.capturedPart(variable))
			b.locals[variable] = b.load(operand{slot, types.NewPointer(t)}).register
		} else {
			b.locals[variable] = b.allocate()
		}
		b.isLocal[b.locals[variable]] = !isPackageVariable(variable)
	}
	return operand{b.locals[variable], t}
}

func isPackageVariable(variable *types.Var) bool {
	return variable.Pkg() != nil && variable.Parent() == variable.Pkg().Scope()
}

// fields follows a path of fields from a place, through any pointers on the way.
func (b *builder) fields(place operand, path []int, pos token.Pos) operand {
	for _, index := range path {
		if pointer, ok := place.typ.Underlying().(*types.Pointer); ok {
			place = operand{b.read(place, pos).register, pointer.Elem()}
		}
		field := place.typ.Underlying().(*types.Struct).Field(index)
		place = operand{b.part(place.register, b.fieldPart(field)), b.bound.apply(field.Type())}
	}
	return place
}

// container returns a pointer to an expression's elements. Only an array isn't one already.
func (b *builder) container(e ast.Expr) operand {
	if _, isArray := b.typeOf(e).Underlying().(*types.Array); isArray {
		return b.address(e)
	}
	return b.value(e)
}

// elements returns the one place that stands for all of a container's elements.
func (b *builder) elements(container operand) operand {
	t := container.typ.Underlying()
	if pointer, ok := t.(*types.Pointer); ok {
		t = pointer.Elem().Underlying()
	}
	if t, ok := t.(interface{ Elem() types.Type }); ok {
		return operand{b.part(container.register, elementPart), b.bound.apply(t.Elem())}
	}
	return operand{empty, types.Typ[types.Byte]}
}

// literal fills in a new object. That isn't an access, since nothing else can see it yet.
func (b *builder) literal(e *ast.CompositeLit, t types.Type) operand {
	if pointer, ok := t.Underlying().(*types.Pointer); ok {
		return operand{b.spill(b.literal(e, pointer.Elem())).register, t} // The & was left out.
	}
	object := operand{empty, t}
	if hasPointers(t) {
		object.register = b.allocate()
	}
	for index, item := range e.Elts {
		var key ast.Expr
		if pair, ok := item.(*ast.KeyValueExpr); ok {
			key, item = pair.Key, pair.Value
		}
		put := func(id int, e ast.Expr, t types.Type) {
			b.storePart(object.register, id, b.convert(b.value(e), b.bound.apply(t), e.Pos()).register)
		}
		switch t := t.Underlying().(type) {
		case *types.Struct:
			field := t.Field(index)
			if key != nil {
				field = fieldNamed(t, key.(*ast.Ident).Name)
			}
			put(b.fieldPart(field), item, field.Type())
		case *types.Map:
			put(keyPart, key, t.Key())
			put(elementPart, item, t.Elem())
		case interface{ Elem() types.Type }:
			put(elementPart, item, t.Elem())
		default:
			b.value(item)
		}
	}
	switch t.Underlying().(type) {
	case *types.Struct, *types.Array:
		return b.load(object)
	}
	return object
}

func fieldNamed(t *types.Struct, name string) *types.Var {
	for i := range t.NumFields() {
		if t.Field(i).Name() == name {
			return t.Field(i)
		}
	}
	panic("the type checker accepted an unknown field " + name)
}

func (b *builder) convert(value operand, to types.Type, pos token.Pos) operand {
	_, isFromSlice := value.typ.Underlying().(*types.Slice)
	switch to.Underlying().(type) {
	case *types.Interface:
		return b.noteAction(value, operand{b.box(value), to})
	case *types.Basic: // This loses track of an unsafe.Pointer.
		if isFromSlice && to != invalid { // The blank identifier has no type, and copies nothing.
			b.read(b.elements(value), pos)
		}
		return operand{empty, to}
	case *types.Array:
		if isFromSlice {
			return b.read(operand{value.register, to}, pos)
		}
	case *types.Slice:
		if from, ok := value.typ.Underlying().(*types.Basic); ok && from.Info()&types.IsString != 0 {
			return operand{b.allocate(), to}
		}
	}
	return operand{value.register, to}
}
