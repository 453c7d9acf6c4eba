package lower

// General questions about types.

import (
	"go/types"
	"slices"
)

func isPointer(t types.Type) bool {
	_, ok := t.Underlying().(*types.Pointer)
	return ok
}

func isFunction(t types.Type) bool {
	_, ok := t.Underlying().(*types.Signature)
	return ok
}

func isCollection(t types.Type) bool {
	switch t.Underlying().(type) {
	case *types.Slice, *types.Map:
		return true
	}
	return false
}

func isAny(t types.Type) bool {
	methods, ok := t.Underlying().(*types.Interface)
	return ok && methods.Empty()
}

// yieldOf returns the type of an iterator's yield function, or nil if t isn't an iterator.
func yieldOf(t types.Type) *types.Signature {
	iterator, ok := t.Underlying().(*types.Signature)
	if !ok || iterator.Params().Len() != 1 || iterator.Results().Len() != 0 {
		return nil
	}
	yield, ok := iterator.Params().At(0).Type().Underlying().(*types.Signature)
	if !ok || yield.Results().Len() != 1 || yield.Results().At(0).Type() != types.Typ[types.Bool] {
		return nil
	}
	return yield
}

func hasPointers(t types.Type) bool {
	switch t := t.Underlying().(type) {
	case *types.Basic:
		return false
	case *types.Array:
		return hasPointers(t.Elem())
	case *types.Struct:
		for i := range t.NumFields() {
			if hasPointers(t.Field(i).Type()) {
				return true
			}
		}
		return false
	case *types.Tuple:
		for i := range t.Len() {
			if hasPointers(t.At(i).Type()) {
				return true
			}
		}
		return false
	}
	return true
}

func typesIn(list *types.TypeList) (all []types.Type) {
	for i := range list.Len() {
		all = append(all, list.At(i))
	}
	return all
}

// namedIn returns the T of a receiver's type, which is T or *T, or else nil.
func namedIn(t types.Type) *types.Named {
	if pointer, ok := types.Unalias(t).(*types.Pointer); ok {
		t = pointer.Elem()
	}
	named, _ := types.Unalias(t).(*types.Named)
	return named
}

func hasTypeArguments(t types.Type) bool {
	named := namedIn(t)
	return named != nil && named.TypeArgs().Len() > 0
}

func isGeneric(t types.Type) bool {
	return mentions(t, func(t types.Type) bool {
		_, ok := t.(*types.TypeParam)
		return ok
	})
}

// mentions says whether a type is sought, or is written with one that is.
func mentions(t types.Type, isSought func(types.Type) bool) bool {
	var parts []types.Type
	switch t := types.Unalias(t).(type) {
	case *types.Named:
		parts = typesIn(t.TypeArgs())
	case *types.Map:
		parts = []types.Type{t.Key(), t.Elem()}
	case interface{ Elem() types.Type }:
		parts = []types.Type{t.Elem()}
	case *types.Signature:
		parts = []types.Type{t.Params(), t.Results()}
	case *types.Tuple:
		for i := range t.Len() {
			parts = append(parts, t.At(i).Type())
		}
	case *types.Struct:
		for i := range t.NumFields() {
			parts = append(parts, t.Field(i).Type())
		}
	}
	return isSought(t) || slices.ContainsFunc(parts, func(part types.Type) bool { return mentions(part, isSought) })
}

// mentionsOwn is true of a type that a library can't name.
func (p *Program) mentionsOwn(t types.Type) bool { return mentions(t, p.isOwnType) }

func (p *Program) isOwnType(t types.Type) bool {
	named, ok := types.Unalias(t).(*types.Named)
	return ok && p.isOwn[named.Obj().Pkg()]
}
