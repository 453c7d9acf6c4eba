package lower

import (
	"go/ast"
	"go/token"
	"go/types"
)

// These types mirror those in src/code.stet, which says what they mean.
type (
	Register    = int
	Site        struct{ File, Line int }
	Mode        string
	Instruction any

	Allocate struct {
		To      Register
		Methods *int
	}
	Variable struct{ To, ID int }
	Panicked struct{ To Register }
	Part     struct{ To, Address, ID int }
	Assign   struct{ To, From Register }
	Load     struct{ To, Address Register }
	Store    struct{ Address, From Register }
	Touch    struct {
		Address Register
		Mode    Mode
		Site    *Site
	}
	Call struct {
		Function           int // unless there is a Method
		Method             string
		Arguments, Results []Register
		Callbacks, Holders []Register
		Guard              *Register
		HasInput           bool
		IsInterfaceCall    bool
		Site               *Site
	}

	Function struct {
		Name                *string
		Body                *int
		RegisterCount       int
		Parameters, Results []Register
		Instructions        []Instruction
		Callbacks           []Register
		makesCallback       bool
	}
)

const (
	Read   Mode = "read"
	Write  Mode = "write"
	Update Mode = "update"
)

// empty is the register of every value that has no pointers. Nothing is ever put in it.
const empty Register = 0

// A builder writes the instructions of one function.
type builder struct {
	*Program
	function  *Function
	info      *types.Info
	bound     bindings
	locals    map[*types.Var]Register // their addresses
	isLocal   map[Register]bool       // for each of those, unless it's a package variable's
	results   []operand               // their addresses
	enclosing *ast.FuncLit            // the function, if it is a literal
	captured  []*types.Var
	nesting   nesting // of the places that it's treating
}

// An operand is a value, or the address of one, along with the value's type.
type operand struct {
	register Register
	typ      types.Type
}

func (b *builder) emit(instruction Instruction) {
	b.function.Instructions = append(b.function.Instructions, instruction)
}

func (b *builder) register() Register {
	b.function.RegisterCount++
	return b.function.RegisterCount - 1
}

func (b *builder) registers(count int) (registers []Register) {
	for range count {
		registers = append(registers, b.register())
	}
	return registers
}

// operands returns a new register for each of a tuple's types.
func (b *builder) operands(tuple *types.Tuple) (values []operand) {
	for i := range tuple.Len() {
		values = append(values, operand{b.register(), tuple.At(i).Type()})
	}
	return values
}

func (b *builder) allocate() Register {
	to := b.register()
	b.emit(Allocate{To: to})
	return to
}

func (b *builder) part(address Register, id int) Register {
	if address == empty {
		return empty
	}
	to := b.register()
	b.emit(Part{to, address, id})
	return to
}

func (b *builder) assign(to, from Register) {
	if from != empty {
		b.emit(Assign{to, from})
	}
}

func (b *builder) load(place operand) operand {
	if place.register == empty || !hasPointers(place.typ) {
		return operand{empty, place.typ}
	}
	to := b.register()
	b.emit(Load{to, place.register})
	if !b.isLocal[place.register] {
		b.noteCallback(operand{to, place.typ}, directly)
	}
	return operand{to, place.typ}
}

func (b *builder) store(address, from Register) {
	if address != empty && from != empty {
		b.emit(Store{address, from})
	}
}

func (b *builder) storePart(address Register, id int, from Register) {
	if from != empty {
		b.store(b.part(address, id), from)
	}
}

// spill puts a value in a new object, and returns its address.
func (b *builder) spill(value operand) operand {
	address := b.allocate()
	b.store(address, value.register)
	return operand{address, value.typ}
}

func (b *builder) touch(address Register, mode Mode, pos token.Pos) {
	if address != empty {
		b.emit(Touch{address, mode, b.optionalSite(pos)})
	}
}

func (b *builder) read(place operand, pos token.Pos) operand {
	b.touch(place.register, Read, pos)
	return b.load(place)
}

func (b *builder) write(place, value operand, pos token.Pos) {
	b.touch(place.register, Write, pos)
	b.store(place.register, b.convert(value, place.typ, pos).register)
}

func (b *builder) optionalSite(pos token.Pos) *Site {
	if !pos.IsValid() {
		return nil
	}
	site := b.site(pos)
	return &site
}
