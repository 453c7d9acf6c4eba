package lower

// Stand-ins for calls of libraries, which follow the habits in habits.go.

import (
	"go/token"
	"go/types"
)

// The hidden part in which a library's object keeps what it's given.
type keptPart struct{}

func (b *builder) kept(object Register) Register { return b.part(object, b.partID(keptPart{}, "")) }

func (b *builder) libraryCall(target callee, arguments, results []operand, pos token.Pos) {
	switch target.function.Origin().FullName() {
	case onceDo:
		b.callOnce(target.receiver.register, arguments[0], pos)
		return
	case "sync.OnceFunc", "sync.OnceValue", "sync.OnceValues":
		b.assign(results[0].register, b.onceWrapper(arguments[0]))
		return
	}
	habit, declared := b.habitOf(target.function), target.function.Origin().Signature()

	// What goes in may come out again, and from a later call too if it changes its receiver.
	pool := b.allocate()
	for _, argument := range arguments {
		b.keep(pool, argument)
	}
	receiver, object := b.spill(target.receiver), target.receiver.register
	if isPointer(receiver.typ) {
		if habit.receiver == changes {
			b.copyObject(b.kept(object), pool)
		}
		b.keep(pool, target.receiver)
	} else if _, isStruct := receiver.typ.Underlying().(*types.Struct); isStruct {
		object = receiver.register
	}
	b.copyObject(pool, b.kept(object))

	b.treat(receiver, habit.receiver, pos)
	returned := returns{pool: b.allocate()}
	for i, argument := range arguments {
		how := habit.rest
		if i == 0 {
			how = habit.first
		}
		if how == changes && isCollection(argument.typ) && !b.isStandard[target.function.Pkg().Path()] {
			how = looks // A dependency seldom changes a slice or a map.
		}
		if how == consults && len(arguments) == 1 && declared.Variadic() {
			argument = b.read(b.elements(argument), pos) // The first argument is in this list.
		}
		if how != leaves {
			b.useArgument(argument, how, pool, &returned, b.supplyOf(target.function, declared.Params().At(i).Type()), pos)
		}
	}
	for i, result := range results {
		t := declared.Results().At(i).Type()
		value, supply := operand{b.register(), result.typ}, b.supplyOf(target.function, t)
		if yieldOf(result.typ) != nil {
			b.assign(value.register, b.iteratorOver(pool, result.typ, supply))
			supply = repacks
		} else if isWrapper(t) {
			supply = creates
		}
		b.giveOut(pool, value, supply, pos)
		b.assign(result.register, b.withReturns(value, returned).register)
	}
}

// giveOut fills in a value that comes from a library, which is either new or from the pool.
func (b *builder) giveOut(pool Register, value operand, supply treatment, pos token.Pos) {
	place := operand{b.allocate(), value.typ}
	b.treat(place, supply, pos)
	b.assign(value.register, b.load(place).register)
	b.assign(value.register, b.draw(pool, value.typ).register)
	b.refill(pool, value)
}

func (b *builder) iteratorOver(pool Register, t types.Type, supply treatment) Register {
	yield := yieldOf(t)
	box := b.closure(b.helper(t.Underlying().(*types.Signature), func(b *builder, box Register, arguments []operand) []operand {
		var items []operand
		for i := range yield.Params().Len() {
			items = append(items, operand{b.register(), yield.Params().At(i).Type()})
			b.giveOut(b.kept(box), items[i], supply, token.NoPos)
		}
		return b.invoke(callee{receiver: arguments[0]}, items, yield.Results(), token.NoPos)
	}))
	b.copyObject(b.kept(box), pool)
	return box
}

func (b *builder) copyObject(to, from Register) {
	if from != empty {
		value := b.register()
		b.emit(Load{value, from})
		b.store(to, value)
	}
}

// keep puts a value in a pool by its type. Of a collection it keeps the items, so a clone is new.
func (b *builder) keep(pool Register, value operand) {
	if !isCollection(value.typ) {
		b.deposit(pool, value)
	}
	for _, place := range b.items(value) {
		b.deposit(pool, b.load(place))
	}
}

// refill puts the pool's values in a collection.
func (b *builder) refill(pool Register, value operand) {
	for _, place := range b.items(value) {
		b.store(place.register, b.draw(pool, place.typ).register)
	}
}

// items returns the places of a collection's keys and elements.
func (b *builder) items(value operand) (places []operand) {
	if table, ok := b.bound.underlying(value.typ).(*types.Map); ok {
		places = append(places, operand{b.part(value.register, keyPart), table.Key()})
	}
	if isCollection(value.typ) {
		places = append(places, b.elements(value))
	}
	return places
}

func (b *builder) deposit(pool Register, value operand) {
	if value.register != empty {
		b.store(b.contents(pool, value.typ).register, value.register)
	}
}

func (b *builder) draw(pool Register, t types.Type) operand { return b.load(b.contents(pool, t)) }

func (b *builder) useArgument(argument operand, how treatment, pool Register, returned *returns, supply treatment, pos token.Pos) {
	callBack := func(target callee, signature *types.Signature) {
		var arguments []operand
		for i := range signature.Params().Len() {
			given := b.draw(pool, signature.Params().At(i).Type())
			if supply == creates && given.register != empty {
				b.giveOut(pool, given, supply, pos)
			}
			b.assign(given.register, b.draw(returned.pool, given.typ).register)
			arguments = append(arguments, given)
		}
		target.isCalledBack = true
		for _, result := range b.invoke(target, arguments, signature.Results(), pos) {
			b.noteReturn(returned, result)
		}
	}
	if yieldOf(argument.typ) != nil {
		for _, item := range b.yielded(argument, pos) {
			b.deposit(pool, item)
		}
	} else if signature, ok := argument.typ.Underlying().(*types.Signature); ok {
		callBack(callee{receiver: argument}, signature)
	} else if methods, ok := argument.typ.Underlying().(*types.Interface); ok && methods.NumMethods() > 0 {
		for i := range methods.NumMethods() {
			callBack(callee{function: methods.Method(i), receiver: argument}, methods.Method(i).Signature())
		}
	} else if isAny(argument.typ) {
		b.treatBoxed(argument, how, pos)
	} else {
		b.treat(b.spill(argument), how, pos)
		if how == changes {
			b.refill(pool, argument)
		}
	}
}

// treat applies a treatment to all that the value in a place points at.
func (b *builder) treat(place operand, how treatment, pos token.Pos) {
	how = how.forType(place.typ)
	if !how.concerns(place.typ) {
		return
	}
	b.callSoughtMethods(place, how, pos)
	switch t := place.typ.Underlying().(type) {
	case *types.Struct:
		for i := range t.NumFields() {
			b.treatField(place, i, t.Field(i), how, pos)
		}
	case *types.Signature:
		if how == creates && !b.isOwnType(place.typ) {
			b.store(place.register, b.opaqueFunction(place.typ, nil))
		}
	case *types.Array:
		b.treat(b.elements(place), how, pos)
	case *types.Interface:
		if how == creates && !b.isOwnType(place.typ) || how.plain() == replaces {
			b.store(place.register, b.opaqueBox(place.typ, how))
		}
		if how != repacks {
			b.treatBoxed(b.load(place), how, pos)
		}
	case *types.Pointer, *types.Slice, *types.Map:
		if how == creates || how == repacks || how.plain() == replaces {
			b.store(place.register, b.allocate())
		}
		target := b.elements(b.load(place))
		if pointer, ok := t.(*types.Pointer); ok {
			target = operand{b.load(place).register, pointer.Elem()}
		}
		if mode, ok := modes[how.plain()]; ok {
			b.touch(target.register, mode, pos)
		}
		if table, ok := t.(*types.Map); ok {
			b.callSoughtMethods(operand{b.part(b.load(place).register, keyPart), table.Key()}, how, pos)
		}
		// To sort or grow a collection leaves what its items point at alone.
		if how.concerns(target.typ) && !(how == changes && isCollection(t)) {
			b.emit(Call{Function: b.treaterID(target.typ, how), Arguments: []Register{target.register}, Site: b.optionalSite(pos)})
		}
	}
}

// treatBoxed applies a treatment to whatever is in an interface.
func (b *builder) treatBoxed(value operand, how treatment, pos token.Pos) {
	b.emit(Call{Method: how.method(), Arguments: []Register{value.register}, Site: b.optionalSite(pos)})
}

func (b *builder) treatField(whole operand, index int, field *types.Var, how treatment, pos token.Pos) {
	// The module can call the methods of an embedded interface, even if it can't name it.
	isOwn, isPromoted := b.isOwn[field.Pkg()], field.Embedded() && types.IsInterface(field.Type()) && how == creates
	if !field.Exported() && !isOwn && !isPromoted {
		return
	}
	if how == repacks && !isOwn && hasTypeArguments(whole.typ) && !isGeneric(field.Origin().Type()) {
		how = creates // Only the generic fields hold what the library was given.
	}
	b = b.nestedIn(nesting{field: field})
	place := b.fields(whole, []int{index}, pos)
	switch {
	case how == creates && !isOwn && isFunction(place.typ):
		b.store(place.register, b.opaqueFunction(place.typ, field))
	case field.Exported() || field.Embedded():
		b.treat(place, how, pos)
	default:
		b.treat(place, how.plain(), pos)
	}
}

func (how treatment) concerns(t types.Type) bool {
	return how != leaves && (hasPointers(t) || soughtMethods[how] != nil)
}

func (b *builder) callSoughtMethods(place operand, how treatment, pos token.Pos) {
	sought, ok := soughtMethods[how]
	if !ok {
		return
	}
	methods := types.NewMethodSet(types.NewPointer(place.typ))
	for i := range methods.Len() {
		method := methods.At(i).Obj().(*types.Func)
		if sought.MatchString(method.Name()) && b.declarations[method.Origin()].body != nil {
			arguments := make([]operand, method.Signature().Params().Len())
			target := b.method(place, method, pos)
			target.isCalledBack = true
			b.invoke(target, arguments, method.Signature().Results(), pos)
		}
	}
}

var modes = map[treatment]Mode{looks: Read, changes: Update, replaces: Write}

// A treater is a function that treats the value at an address, so that a type may contain itself.
type treater struct {
	typ     types.Type
	how     treatment
	nesting nesting
}

var noArguments = types.NewSignatureType(nil, nil, nil, nil, nil, false)

func (b *builder) treaterID(t types.Type, how treatment) int {
	key := treater{b.canonical(t), how, b.nestingFor(t, how)}
	if _, ok := b.treaterIDs[key]; !ok {
		b.treaterIDs[key] = len(b.Functions)
		b.helper(noArguments, func(b *builder, address Register, _ []operand) []operand {
			b.nestedIn(key.nesting).treat(operand{address, t}, how, token.NoPos)
			return nil
		})
	}
	return b.treaterIDs[key]
}

// method names a box's method that applies the treatment. No method in Go has a space in its name.
func (how treatment) method() string { return "library " + string(how.plain()) }

func (p *Program) addTreatments(table map[string]int, t types.Type) {
	for _, how := range []treatment{encodes, changes, decodes} {
		table[how.method()] = p.helper(noArguments, func(b *builder, box Register, _ []operand) []operand {
			b.treat(b.spill(b.load(b.contents(box, t))), how, token.NoPos)
			return nil
		})
	}
	table[consults.method()] = table[consults.forType(t).method()]
}
