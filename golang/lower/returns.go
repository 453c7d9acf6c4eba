package lower

// What the module's functions and methods return to a library, on its way back in the results.

import (
	"go/token"
	"go/types"
	"slices"
)

// The returns of one call of a library, both as a list and as a pool.
type returns struct {
	values [][]operand // the pieces of each
	pool   Register
}

func (b *builder) noteReturn(all *returns, value operand) {
	if pieces := b.pieces(value, nil); pieces != nil {
		all.values = append(all.values, pieces)
		for _, piece := range pieces {
			b.deposit(all.pool, piece)
		}
	}
}

// pieces returns a value, and all that a library could take out of it without following a pointer.
func (b *builder) pieces(value operand, outer []types.Type) []operand {
	t := b.canonical(value.typ)
	if !hasPointers(t) || slices.Contains(outer, t) {
		return nil
	}
	all := []operand{value}
	for _, place := range b.placesIn(b.spill(value)) {
		all = append(all, b.pieces(b.load(place), append(outer, t))...)
	}
	return all
}

// placesIn returns the items of the value in a place, or the fields that a library declares.
func (b *builder) placesIn(whole operand) (places []operand) {
	switch t := whole.typ.Underlying().(type) {
	case *types.Array:
		return []operand{b.elements(whole)}
	case *types.Struct:
		for i := range t.NumFields() {
			if t.Field(i).Exported() && !b.isOwn[t.Field(i).Pkg()] {
				places = append(places, b.fields(whole, []int{i}, token.NoPos))
			}
		}
		return places
	}
	return b.items(b.load(whole))
}

// A visit is a type, and how many of the returned values are still looking for a place in it.
type visit struct {
	typ   types.Type
	count int
}

// withReturns adds the returned values to a result, wherever they fit in it.
func (b *builder) withReturns(result operand, all returns) operand {
	if len(all.values) == 0 {
		return result
	}
	place := b.spill(result)
	b.bringBack(place, all, map[visit]Register{})
	return b.load(place)
}

func (b *builder) bringBack(place operand, all returns, visits map[visit]Register) {
	key := visit{b.canonical(place.typ), len(all.values)}
	if key.count == 0 || !hasPointers(key.typ) {
		return
	}
	if address, isKnown := visits[key]; isKnown { // One register has all the places of a type.
		b.assign(address, place.register)
		return
	}
	visits[key] = b.register()
	b.assign(visits[key], place.register)
	place.register = visits[key]

	// What fits here goes no deeper, or it would end up inside itself.
	all.values = slices.DeleteFunc(slices.Clone(all.values), func(pieces []operand) bool { return b.fit(place, pieces) })
	inner := b.placesIn(place)
	switch t := place.typ.Underlying().(type) {
	case *types.Pointer:
		inner = []operand{{b.load(place).register, t.Elem()}}
	case *types.Chan:
		if hasPointers(t.Elem()) {
			b.store(place.register, b.allocate())
			inner = []operand{b.elements(b.load(place))}
		}
	case *types.Struct: // Its methods may hand the values out.
		if !b.isOwnType(place.typ) {
			b.copyObject(b.kept(place.register), all.pool)
		}
	case *types.Interface, *types.Signature:
		if len(all.values) > 0 {
			b.copyObject(b.kept(b.load(place).register), all.pool)
		}
	}
	for _, each := range inner {
		b.bringBack(each, all, visits)
	}
}

// fit stores each piece of a value that a place could hold, and returns whether it was sure of one.
func (b *builder) fit(place operand, pieces []operand) (isSure bool) {
	for _, piece := range pieces {
		if types.AssignableTo(piece.typ, place.typ) {
			b.store(place.register, b.convert(piece, place.typ, token.NoPos).register)
			isSure = true
		} else if types.AssignableTo(place.typ, piece.typ) && place.typ != errorType {
			b.store(place.register, b.assert(piece, place.typ).register)
		}
	}
	return isSure
}

var errorType = types.Universe.Lookup("error").Type()
