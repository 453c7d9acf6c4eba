package lower

// Stand-ins for calls of libraries, which do what habits.go judges them to.

import (
	"go/token"
	"go/types"
)

// The hidden part in which a library's object keeps what it's given.
type keptPart struct{}

func (b *builder) kept(object Register) Register { return b.part(object, b.partID(keptPart{}, "")) }

func (b *builder) libraryCall(target callee, arguments, results []operand, pos token.Pos) {
	switch judged := b.judge(target.function, arguments, results); judged.once {
	case runsOnce:
		b.callOnce(target.receiver.register, arguments[0], pos)
	case wrapsOnce:
		b.assign(results[0].register, b.onceWrapper(arguments[0]))
	case noOnce:
		b.carryOut(judged, target.receiver, arguments, results, pos)
	}
}

func (b *builder) carryOut(judged judgment, self operand, arguments, results []operand, pos token.Pos) {
	// What goes in may come out again, and from a later call too if it changes its receiver.
	pool := b.allocate()
	for _, argument := range arguments {
		b.keep(pool, argument)
	}
	receiver, object := b.spill(self), self.register
	if isPointer(receiver.typ) {
		if judged.receiver == changes {
			b.copyObject(b.kept(object), pool)
		}
		b.keep(pool, self)
	} else if _, isStruct := receiver.typ.Underlying().(*types.Struct); isStruct {
		object = receiver.register
	}
	b.copyObject(pool, b.kept(object))

	b.treat(receiver, judged.receiver, pos)
	returned := returns{pool: b.allocate()}
	for i, use := range judged.arguments {
		if use.how != leaves {
			b.useArgument(arguments[i], use, pool, &returned, pos)
		}
	}
	for i, from := range judged.results {
		value := operand{b.register(), results[i].typ}
		if yieldOf(value.typ) != nil { // An iterator's supply is of what it yields.
			b.assign(value.register, b.iteratorOver(pool, value.typ, from))
			from = passedOn
		}
		b.giveOut(pool, value, from, pos)
		b.assign(results[i].register, b.withReturns(value, returned).register)
	}
}

// giveOut fills in a value that comes from a library, which is either new or from the pool.
func (b *builder) giveOut(pool Register, value operand, from supply, pos token.Pos) {
	place := operand{b.allocate(), value.typ}
	b.treat(place, treatment{supply: from}, pos)
	b.assign(value.register, b.load(place).register)
	b.assign(value.register, b.draw(pool, value.typ).register)
	b.refill(pool, value)
}

func (b *builder) iteratorOver(pool Register, t types.Type, from supply) Register {
	yield := yieldOf(t)
	box := b.closure(b.helper(t.Underlying().(*types.Signature), func(b *builder, box Register, arguments []operand) []operand {
		var items []operand
		for i := range yield.Params().Len() {
			items = append(items, operand{b.register(), yield.Params().At(i).Type()})
			b.giveOut(b.kept(box), items[i], from, token.NoPos)
		}
		return b.invoke(callee{receiver: arguments[0]}, items, yield.Results(), token.NoPos)
	}))
	b.copyObject(b.kept(box), pool)
	return box
}

func (b *builder) copyObject(to, from Register) {
	if from != empty {
		value := b.register()
		b.emit(Load{value, from})
		b.store(to, value)
	}
}

// keep puts a value in a pool by its type. Of a collection it keeps the items, so a clone is new.
func (b *builder) keep(pool Register, value operand) {
	if !isCollection(value.typ) {
		b.deposit(pool, value)
	}
	for _, place := range b.items(value) {
		b.deposit(pool, b.load(place))
	}
}

// refill puts the pool's values in a collection.
func (b *builder) refill(pool Register, value operand) {
	for _, place := range b.items(value) {
		b.store(place.register, b.draw(pool, place.typ).register)
	}
}

// items returns the places of a collection's keys and elements.
func (b *builder) items(value operand) (places []operand) {
	if table, ok := b.bound.underlying(value.typ).(*types.Map); ok {
		places = append(places, operand{b.part(value.register, keyPart), table.Key()})
	}
	if isCollection(value.typ) {
		places = append(places, b.elements(value))
	}
	return places
}

func (b *builder) deposit(pool Register, value operand) {
	if value.register != empty {
		b.store(b.contents(pool, value.typ).register, value.register)
	}
}

func (b *builder) draw(pool Register, t types.Type) operand { return b.load(b.contents(pool, t)) }

func (b *builder) useArgument(argument operand, use use, pool Register, returned *returns, pos token.Pos) {
	if use.isList {
		argument = b.read(b.elements(argument), pos)
	}
	if use.mayBeTarget {
		use.how = firstOfDecoder(argument.typ)
	}
	callBack := func(target callee, signature *types.Signature) {
		var arguments []operand
		for i := range signature.Params().Len() {
			given := b.draw(pool, signature.Params().At(i).Type())
			if use.passes == made && given.register != empty {
				b.giveOut(pool, given, use.passes, pos)
			}
			b.assign(given.register, b.draw(returned.pool, given.typ).register)
			arguments = append(arguments, given)
		}
		target.isCalledBack = true
		for _, result := range b.invoke(target, arguments, signature.Results(), pos) {
			b.noteReturn(returned, result)
		}
	}
	if yieldOf(argument.typ) != nil {
		for _, item := range b.yielded(argument, pos) {
			b.deposit(pool, item)
		}
	} else if signature, ok := argument.typ.Underlying().(*types.Signature); ok {
		callBack(callee{receiver: argument}, signature)
	} else if methods, ok := argument.typ.Underlying().(*types.Interface); ok && methods.NumMethods() > 0 {
		for i := range methods.NumMethods() {
			callBack(callee{function: methods.Method(i), receiver: argument}, methods.Method(i).Signature())
		}
	} else if ok && use.mayBeTarget {
		b.callOnBox(argument, firstOfDecoderMethod, pos)
	} else if isAny(argument.typ) {
		b.callOnBox(argument, use.how.method(), pos)
	} else {
		b.treat(b.spill(argument), use.how, pos)
		if use.how == changes {
			b.refill(pool, argument)
		}
	}
}
