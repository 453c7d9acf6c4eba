package lower

import (
	"go/ast"
	"go/types"
)

// builtinName returns "" if the call isn't of a built-in function.
func (b *builder) builtinName(e *ast.CallExpr) string {
	if builtin, ok := b.info.Uses[nameIn(e.Fun)].(*types.Builtin); ok {
		return builtin.Name()
	}
	return ""
}

func (b *builder) builtin(e *ast.CallExpr) operand {
	t, arguments := b.typeOf(e), b.values(e.Args...)
	first := nth(arguments, 0)
	switch b.builtinName(e) {
	case "make":
		return operand{b.allocate(), t}
	case "new":
		return operand{b.spill(first).register, t}
	case "len":
		switch first.typ.Underlying().(type) {
		case *types.Map, *types.Chan: // A slice's length is in the slice itself.
			b.read(b.elements(first), e.Pos())
		}
	case "delete", "clear", "close":
		b.touch(b.elements(first).register, Write, e.Pos())
	case "copy":
		b.write(b.elements(first), b.read(b.elements(arguments[1]), e.Pos()), e.Pos())
	case "panic":
		b.store(b.panicked(), b.box(first))
	case "recover":
		return b.load(operand{b.panicked(), t})
	case "append":
		b.read(b.elements(first), e.Pos())
		list := b.appended(e, operand{first.register, t}, arguments[1:])
		b.assign(list.register, first.register)
		return list
	}
	return operand{empty, t}
}

func (b *builder) panicked() Register {
	to := b.register()
	b.emit(Panicked{to})
	return to
}

// appended returns a new slice of just the items that a call of append adds. The whole result is
// that and the old slice, both at once.
func (b *builder) appended(e *ast.CallExpr, old operand, items []operand) operand {
	if e.Ellipsis.IsValid() {
		items = []operand{b.read(b.elements(items[0]), e.Pos())}
	}
	added := b.slice(old.typ, items, e.Pos())
	spare := b.load(operand{b.part(b.spill(old).register, sparePart), old.typ})
	b.write(b.elements(spare), b.load(b.elements(added)), e.Pos())
	return added
}
