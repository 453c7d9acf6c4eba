package lower

// Stand-ins for calls of libraries, which do what habits.go judges them to.

import (
	"go/token"
	"go/types"
)

// The hidden part in which a library's object keeps what it's given.
type keptPart struct{}

func (b *builder) kept(object Register) Register { return b.part(object, b.partID(keptPart{}, "")) }

func (b *builder) libraryCall(target callee, arguments, results []operand, pos token.Pos) {
	switch judged := b.judge(target.function, arguments, results); judged.once {
	case runsOnce:
		b.callOnce(target.receiver.register, arguments[0], pos)
	case wrapsOnce:
		b.assign(results[0].register, b.onceWrapper(arguments[0]))
	case noOnce:
		b.carryOut(judged, target.receiver, arguments, results, pos)
	}
}

func (b *builder) carryOut(judged judgment, self operand, arguments, results []operand, pos token.Pos) {
	// What goes in may come out again, and from a later call too if it changes its receiver.
	pool := b.allocate()
	for _, argument := range arguments {
		b.keep(pool, argument)
	}
	receiver, object := b.spill(self), self.register
	if isPointer(receiver.typ) {
		if judged.receiver == changes {
			b.copyObject(b.kept(object), pool)
		}
		b.keep(pool, self)
	} else if _, isStruct := receiver.typ.Underlying().(*types.Struct); isStruct {
		object = receiver.register
	}
	b.copyObject(pool, b.kept(object))

	b.treat(receiver, judged.receiver, pos)
	returned := returns{pool: b.allocate()}
	for i, use := range judged.arguments {
		if use.how != leaves {
			b.useArgument(arguments[i], use, pool, &returned, pos)
		}
	}
	for i, how := range judged.results {
		value := operand{b.register(), results[i].typ}
		if yieldOf(value.typ) != nil { // An iterator's treatment is for what it yields.
			b.assign(value.register, b.iteratorOver(pool, value.typ, how))
			how = repacks
		}
		b.giveOut(pool, value, how, pos)
		b.assign(results[i].register, b.withReturns(value, returned).register)
	}
}

// giveOut fills in a value that comes from a library, which is either new or from the pool.
func (b *builder) giveOut(pool Register, value operand, supply treatment, pos token.Pos) {
	place := operand{b.allocate(), value.typ}
	b.treat(place, supply, pos)
	b.assign(value.register, b.load(place).register)
	b.assign(value.register, b.draw(pool, value.typ).register)
	b.refill(pool, value)
}

func (b *builder) iteratorOver(pool Register, t types.Type, supply treatment) Register {
	yield := yieldOf(t)
	box := b.closure(b.helper(t.Underlying().(*types.Signature), func(b *builder, box Register, arguments []operand) []operand {
		var items []operand
		for i := range yield.Params().Len() {
			items = append(items, operand{b.register(), yield.Params().At(i).Type()})
			b.giveOut(b.kept(box), items[i], supply, token.NoPos)
		}
		return b.invoke(callee{receiver: arguments[0]}, items, yield.Results(), token.NoPos)
	}))
	b.copyObject(b.kept(box), pool)
	return box
}

func (b *builder) copyObject(to, from Register) {
	if from != empty {
		value := b.register()
		b.emit(Load{value, from})
		b.store(to, value)
	}
}

// keep puts a value in a pool by its type. Of a collection it keeps the items, so a clone is new.
func (b *builder) keep(pool Register, value operand) {
	if !isCollection(value.typ) {
		b.deposit(pool, value)
	}
	for _, place := range b.items(value) {
		b.deposit(pool, b.load(place))
	}
}

// refill puts the pool's values in a collection.
func (b *builder) refill(pool Register, value operand) {
	for _, place := range b.items(value) {
		b.store(place.register, b.draw(pool, place.typ).register)
	}
}

// items returns the places of a collection's keys and elements.
func (b *builder) items(value operand) (places []operand) {
	if table, ok := b.bound.underlying(value.typ).(*types.Map); ok {
		places = append(places, operand{b.part(value.register, keyPart), table.Key()})
	}
	if isCollection(value.typ) {
		places = append(places, b.elements(value))
	}
	return places
}

func (b *builder) deposit(pool Register, value operand) {
	if value.register != empty {
		b.store(b.contents(pool, value.typ).register, value.register)
	}
}

func (b *builder) draw(pool Register, t types.Type) operand { return b.load(b.contents(pool, t)) }

func (b *builder) useArgument(argument operand, use use, pool Register, returned *returns, pos token.Pos) {
	if use.isList {
		argument = b.read(b.elements(argument), pos)
	}
	if use.mayBeTarget {
		use.how = firstOfDecoder(argument.typ)
	}
	callBack := func(target callee, signature *types.Signature) {
		var arguments []operand
		for i := range signature.Params().Len() {
			given := b.draw(pool, signature.Params().At(i).Type())
			if use.passes == creates && given.register != empty {
				b.giveOut(pool, given, use.passes, pos)
			}
			b.assign(given.register, b.draw(returned.pool, given.typ).register)
			arguments = append(arguments, given)
		}
		target.isCalledBack = true
		for _, result := range b.invoke(target, arguments, signature.Results(), pos) {
			b.noteReturn(returned, result)
		}
	}
	if yieldOf(argument.typ) != nil {
		for _, item := range b.yielded(argument, pos) {
			b.deposit(pool, item)
		}
	} else if signature, ok := argument.typ.Underlying().(*types.Signature); ok {
		callBack(callee{receiver: argument}, signature)
	} else if methods, ok := argument.typ.Underlying().(*types.Interface); ok && methods.NumMethods() > 0 {
		for i := range methods.NumMethods() {
			callBack(callee{function: methods.Method(i), receiver: argument}, methods.Method(i).Signature())
		}
	} else if ok && use.mayBeTarget {
		b.callOnBox(argument, firstOfDecoderMethod, pos)
	} else if isAny(argument.typ) {
		b.callOnBox(argument, use.how.method(), pos)
	} else {
		b.treat(b.spill(argument), use.how, pos)
		if use.how == changes {
			b.refill(pool, argument)
		}
	}
}

// treat applies a treatment to all that the value in a place points at.
func (b *builder) treat(place operand, how treatment, pos token.Pos) {
	if !how.concerns(place.typ) {
		return
	}
	b.callSoughtMethods(place, how, pos)
	switch t := place.typ.Underlying().(type) {
	case *types.Struct:
		for i := range t.NumFields() {
			b.treatField(place, i, t.Field(i), how, pos)
		}
	case *types.Signature:
		if how == creates && !b.isOwnType(place.typ) {
			b.store(place.register, b.opaqueFunction(place.typ, nil))
		}
	case *types.Array:
		b.treat(b.elements(place), how, pos)
	case *types.Interface:
		if how == creates && !b.isOwnType(place.typ) || how.plain() == replaces {
			b.store(place.register, b.opaqueBox(place.typ, how))
		}
		if how != repacks {
			b.callOnBox(b.load(place), how.method(), pos)
		}
	case *types.Pointer, *types.Slice, *types.Map:
		if how == creates || how == repacks || how.plain() == replaces {
			b.store(place.register, b.allocate())
		}
		target := b.elements(b.load(place))
		if pointer, ok := t.(*types.Pointer); ok {
			target = operand{b.load(place).register, pointer.Elem()}
		}
		if mode, ok := modes[how.plain()]; ok {
			b.touch(target.register, mode, pos)
		}
		if table, ok := t.(*types.Map); ok {
			b.callSoughtMethods(operand{b.part(b.load(place).register, keyPart), table.Key()}, how, pos)
		}
		// To sort or grow a collection leaves what its items point at alone.
		if how.concerns(target.typ) && !(how == changes && isCollection(t)) {
			b.emit(Call{Function: b.treaterID(target.typ, how), Arguments: []Register{target.register}, Site: b.optionalSite(pos)})
		}
	}
}

// callOnBox has whatever is in an interface treated, by one of the methods that addTreatments adds.
func (b *builder) callOnBox(value operand, method string, pos token.Pos) {
	b.emit(Call{Method: method, Arguments: []Register{value.register}, Site: b.optionalSite(pos)})
}

func (b *builder) treatField(whole operand, index int, field *types.Var, how treatment, pos token.Pos) {
	// The module can call the methods of an embedded interface, even if it can't name it.
	isOwn, isPromoted := b.isOwn[field.Pkg()], field.Embedded() && types.IsInterface(field.Type()) && how == creates
	if !field.Exported() && !isOwn && !isPromoted {
		return
	}
	if how == repacks && !isOwn && hasTypeArguments(whole.typ) && !isGeneric(field.Origin().Type()) {
		how = creates // Only the generic fields hold what the library was given.
	}
	b = b.nestedIn(nesting{field: field})
	place := b.fields(whole, []int{index}, pos)
	switch {
	case how == creates && !isOwn && isFunction(place.typ):
		b.store(place.register, b.opaqueFunction(place.typ, field))
	case field.Exported() || field.Embedded():
		b.treat(place, how, pos)
	default:
		b.treat(place, how.plain(), pos)
	}
}

func (how treatment) concerns(t types.Type) bool {
	return how != leaves && (hasPointers(t) || soughtMethods[how] != nil)
}

func (b *builder) callSoughtMethods(place operand, how treatment, pos token.Pos) {
	sought, ok := soughtMethods[how]
	if !ok {
		return
	}
	methods := types.NewMethodSet(types.NewPointer(place.typ))
	for i := range methods.Len() {
		method := methods.At(i).Obj().(*types.Func)
		if sought.MatchString(method.Name()) && b.declarations[method.Origin()].body != nil {
			arguments := make([]operand, method.Signature().Params().Len())
			target := b.method(place, method, pos)
			target.isCalledBack = true
			b.invoke(target, arguments, method.Signature().Results(), pos)
		}
	}
}

var modes = map[treatment]Mode{looks: Read, changes: Update, replaces: Write}

// A treater is a function that treats the value at an address, so that a type may contain itself.
type treater struct {
	typ     types.Type
	how     treatment
	nesting nesting
}

var noArguments = types.NewSignatureType(nil, nil, nil, nil, nil, false)

func (b *builder) treaterID(t types.Type, how treatment) int {
	key := treater{b.canonical(t), how, b.nestingFor(t, how)}
	if _, ok := b.treaterIDs[key]; !ok {
		b.treaterIDs[key] = len(b.Functions)
		b.helper(noArguments, func(b *builder, address Register, _ []operand) []operand {
			b.nestedIn(key.nesting).treat(operand{address, t}, how, token.NoPos)
			return nil
		})
	}
	return b.treaterIDs[key]
}

// method names a box's method that applies the treatment. No method in Go has a space in its name.
func (how treatment) method() string { return "library " + string(how.plain()) }

// Only a box knows whether it holds a pointer, so it has a method that applies firstOfDecoder.
const firstOfDecoderMethod = "library decoder"

func (p *Program) addTreatments(table map[string]int, t types.Type) {
	for _, how := range []treatment{encodes, changes, decodes} {
		table[how.method()] = p.helper(noArguments, func(b *builder, box Register, _ []operand) []operand {
			b.treat(b.spill(b.load(b.contents(box, t))), how, token.NoPos)
			return nil
		})
	}
	table[firstOfDecoderMethod] = table[firstOfDecoder(t).method()]
}
