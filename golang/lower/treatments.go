package lower

// What a library does to a value, and to all that the value points at.

import (
	"go/token"
	"go/types"
	"regexp"
	"strconv"
)

type treatment struct {
	touch  Mode           // how it accesses each object, or "" if it doesn't
	supply supply         // what it puts in each place
	sought *regexp.Regexp // the methods that it calls on each part that has them, or nil
}

// A supply says where the values come from that a library puts in a place. With any of them, each
// pointer, slice and map gets a new object. They differ over interfaces and functions.
type supply int

const (
	noSupply supply = iota
	passedOn        // Those only hold what the library was given.
	decoded         // Each interface gets data.
	made            // Each gets a value of the library's own, unless the module declares its type.
)

func (from supply) fillsInterfaces() bool { return from == decoded || from == made }

var (
	leaves   = treatment{} // It may keep the value, but doesn't look inside.
	looks    = treatment{touch: Read}
	changes  = treatment{touch: Update}
	replaces = treatment{touch: Write, supply: decoded}
	creates  = treatment{supply: made}

	// What fmt, encoding/json and the like do with a value of any type.
	encodes = looks.seeking(matching(`String|Error|Format|GoString|LogValue|GobEncode|Marshal\w+`))
	decodes = replaces.seeking(matching(`GobDecode|Unmarshal\w+`))
)

func (how treatment) seeking(methods *regexp.Regexp) treatment {
	how.sought = methods
	return how
}

func (how treatment) concerns(t types.Type) bool {
	return how != leaves && (hasPointers(t) || how.sought != nil)
}

// treat applies a treatment to all that the value in a place points at.
func (b *builder) treat(place operand, how treatment, pos token.Pos) {
	if !how.concerns(place.typ) {
		return
	}
	b.callSoughtMethods(place, how.sought, pos)
	b.store(place.register, b.supplied(place.typ, how.supply))
	switch t := place.typ.Underlying().(type) {
	case *types.Struct:
		for i := range t.NumFields() {
			b.treatField(place, i, t.Field(i), how, pos)
		}
	case *types.Array:
		b.treat(b.elements(place), how, pos)
	case *types.Interface:
		if how.supply != passedOn {
			b.callOnBox(b.load(place), how.method(), pos)
		}
	case *types.Pointer, *types.Slice, *types.Map:
		b.treatTarget(place, how, pos)
	}
}

// supplied returns the new value that a place of this type gets, or else empty.
func (b *builder) supplied(t types.Type, from supply) Register {
	isOpaque := from == made && !b.isOwnType(t)
	switch t.Underlying().(type) {
	case *types.Signature:
		if isOpaque {
			return b.opaqueFunction(t, nil)
		}
	case *types.Interface:
		if isOpaque || from == decoded {
			return b.opaqueBox(t, from)
		}
	case *types.Pointer, *types.Slice, *types.Map:
		if from != noSupply {
			return b.allocate()
		}
	}
	return empty
}

// treatTarget goes on to what the pointer, slice or map in a place points at.
func (b *builder) treatTarget(place operand, how treatment, pos token.Pos) {
	t := place.typ.Underlying()
	target := b.elements(b.load(place))
	if pointer, ok := t.(*types.Pointer); ok {
		target = operand{b.load(place).register, pointer.Elem()}
	}
	if how.touch != "" {
		b.touch(target.register, how.touch, pos)
	}
	if table, ok := t.(*types.Map); ok {
		b.callSoughtMethods(operand{b.part(b.load(place).register, keyPart), table.Key()}, how.sought, pos)
	}
	// To sort or grow a collection leaves what its items point at alone.
	if how.concerns(target.typ) && !(how.touch == Update && isCollection(t)) {
		b.emit(Call{Function: b.treaterID(target.typ, how), Arguments: []Register{target.register}, Site: b.optionalSite(pos)})
	}
}

func (b *builder) treatField(whole operand, index int, field *types.Var, how treatment, pos token.Pos) {
	// The module can call the methods of an embedded interface, even if it can't name it.
	isOwn, isPromoted := b.isOwn[field.Pkg()], field.Embedded() && types.IsInterface(field.Type()) && how.supply == made
	if !field.Exported() && !isOwn && !isPromoted {
		return
	}
	if how.supply == passedOn && !isOwn && hasTypeArguments(whole.typ) && !isGeneric(field.Origin().Type()) {
		how.supply = made // Only the generic fields hold what the library was given.
	}
	if !field.Exported() && !field.Embedded() {
		how.sought = nil
	}
	b = b.nestedIn(nesting{field: field})
	place := b.fields(whole, []int{index}, pos)
	if how.supply == made && !isOwn && isFunction(place.typ) {
		b.store(place.register, b.opaqueFunction(place.typ, field))
	} else {
		b.treat(place, how, pos)
	}
}

func (b *builder) callSoughtMethods(place operand, sought *regexp.Regexp, pos token.Pos) {
	if sought == nil {
		return
	}
	methods := types.NewMethodSet(types.NewPointer(place.typ))
	for i := range methods.Len() {
		method := methods.At(i).Obj().(*types.Func)
		if sought.MatchString(method.Name()) && b.declarations[method.Origin()].body != nil {
			arguments := make([]operand, method.Signature().Params().Len())
			target := b.method(place, method, pos)
			target.isCalledBack = true
			b.invoke(target, arguments, method.Signature().Results(), pos)
		}
	}
}

// A treater is a function that treats the value at an address, so that a type may contain itself.
type treater struct {
	typ     types.Type
	how     treatment
	nesting nesting
}

var noArguments = types.NewSignatureType(nil, nil, nil, nil, nil, false)

func (b *builder) treaterID(t types.Type, how treatment) int {
	key := treater{b.canonical(t), how, b.nestingFor(t, how.supply)}
	if _, ok := b.treaterIDs[key]; !ok {
		b.treaterIDs[key] = len(b.Functions)
		b.helper(noArguments, func(b *builder, address Register, _ []operand) []operand {
			b.nestedIn(key.nesting).treat(operand{address, t}, how, token.NoPos)
			return nil
		})
	}
	return b.treaterIDs[key]
}

// method names a box's method that applies the treatment. It leaves out what's sought, since a
// library always looks for the methods of a value in an interface. No method in Go has a space in
// its name.
func (how treatment) method() string {
	return "library " + string(how.touch) + strconv.Itoa(int(how.supply))
}

// Only a box knows whether it holds a pointer, so it has a method that applies firstOfDecoder.
const firstOfDecoderMethod = "library decoder"

// addTreatments adds those methods to the table for boxes of one type.
func (p *Program) addTreatments(table map[string]int, t types.Type) {
	for _, how := range []treatment{encodes, changes, decodes} {
		table[how.method()] = p.helper(noArguments, func(b *builder, box Register, _ []operand) []operand {
			b.treat(b.spill(b.load(b.contents(box, t))), how, token.NoPos)
			return nil
		})
	}
	table[firstOfDecoderMethod] = table[firstOfDecoder(t).method()]
}

// callOnBox calls one of those methods on whatever is in an interface.
func (b *builder) callOnBox(value operand, method string, pos token.Pos) {
	b.emit(Call{Method: method, Arguments: []Register{value.register}, Site: b.optionalSite(pos)})
}
