package lower

// What a library puts in an interface. Its type isn't known, so one box stands for them all, and
// has a value of each type that the module asks for.

import (
	"go/token"
	"go/types"
	"slices"
)

// An origin is an interface type, and whether it's a decoder that fills it.
type origin struct {
	typ       types.Type
	isDecoded bool
}

// A foreignTable has the methods of one origin's boxes. They grow as more of the module is lowered.
type foreignTable struct {
	origin
	id         int
	treatments map[treatment]*builder
}

// foreignBox returns an empty box, which the treatment's method then fills.
func (b *builder) foreignBox(t types.Type, how treatment) Register {
	from := origin{b.canonical(t), how != creates}
	return b.newBox(b.foreignTableOf(from).id)
}

func (p *Program) foreignTableOf(from origin) *foreignTable {
	for _, table := range p.foreignTables {
		if table.origin == from {
			return table
		}
	}
	methods := map[string]int{}
	table := &foreignTable{from, p.newTable(methods), map[treatment]*builder{}}
	for _, how := range []treatment{creates, looks, changes, replaces} {
		methods[how.method()] = p.helper(noArguments, func(b *builder, _ Register, _ []operand) []operand {
			table.treatments[how] = b
			return nil
		})
	}
	methods[consults.method()] = methods[looks.method()]
	p.foreignTables = append(p.foreignTables, table)
	for _, t := range p.assertions {
		p.addContents(table, t)
	}
	return table
}

// noteAssertion is for a type that the module looks for in an interface.
func (p *Program) noteAssertion(t types.Type) {
	t = p.canonical(t)
	if !hasPointers(t) || slices.Contains(p.assertions, t) {
		return
	}
	p.assertions = append(p.assertions, t)
	for _, table := range p.foreignTables {
		p.addContents(table, t)
	}
}

func (p *Program) addContents(table *foreignTable, t types.Type) {
	if !types.AssignableTo(t, table.typ) {
		return
	}
	// Has the box's method for one treatment apply another to its value of this type.
	add := func(method, how treatment) {
		b := table.treatments[method]
		b.treat(b.contents(b.function.Parameters[0], t), how, token.NoPos)
	}
	switch {
	case !table.isDecoded && !p.mentionsOwn(t):
		add(creates, creates)
	case table.isDecoded && !isCollection(t) && p.isStandard["encoding/gob"]:
		add(replaces, repacks) // Other decoders only make maps and lists.
	}
	// Maps and lists in an `any` are data. Anything else is the library's own state.
	if isCollection(t) && table.typ.Underlying().(*types.Interface).Empty() {
		for _, how := range []treatment{looks, changes, replaces} {
			add(how, how)
		}
	}
}

// mentionsOwn is true of a type that a library can't name.
func (p *Program) mentionsOwn(t types.Type) bool { return mentions(t, p.isOwnType) }

func (p *Program) isOwnType(t types.Type) bool {
	named, ok := types.Unalias(t).(*types.Named)
	return ok && p.isOwn[named.Obj().Pkg()]
}
