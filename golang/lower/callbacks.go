package lower

// What src/callbacks.stet needs to know about types. Following a value costs a frame for each
// function that it's passed to, and in a large program nearly every type leads to a function in the
// end. So this only follows the values that keep one close by.

import "go/types"

// How many pointers, channels and collections may lie between a value and its function.
const (
	directly = 0
	nearby   = 2 // as for a pointer to a struct with a list of functions
)

func holdsFunction(t types.Type, depth int) bool {
	switch t := t.Underlying().(type) {
	case *types.Signature:
		return true
	case *types.Struct:
		for i := range t.NumFields() {
			if holdsFunction(t.Field(i).Type(), depth) {
				return true
			}
		}
	case interface{ Elem() types.Type }:
		return depth > 0 && holdsFunction(t.Elem(), depth-1)
	}
	return false
}

// isLikeFunction is true of an interface with one method, or with none.
func isLikeFunction(t types.Type) bool {
	methods, ok := t.Underlying().(*types.Interface)
	return ok && methods.NumMethods() <= 1
}

// noteCallback is for a value that the function makes or fetches.
func (b *builder) noteCallback(value operand, depth int) {
	if holdsFunction(value.typ, depth) {
		b.function.Callbacks = append(b.function.Callbacks, value.register)
	}
}

// noteAction takes a value that's put in an interface with one method, other than an error, for a
// callback too. It returns that interface.
func (b *builder) noteAction(value, boxed operand) operand {
	methods := boxed.typ.Underlying().(*types.Interface)
	if boxed.register != value.register && methods.NumMethods() == 1 && methods.Method(0).Name() != "Error" {
		b.function.Callbacks = append(b.function.Callbacks, boxed.register)
	}
	return boxed
}

// noteResults allows for a callee that returns a callback of its own inside something else.
func (b *builder) noteResults(call Call, results []operand) {
	depth := directly
	if call.Method == "" && b.Functions[call.Function].makesCallback {
		depth = nearby
	}
	for _, result := range results {
		b.noteCallback(result, depth)
	}
}

// noteCarriers sorts a call's arguments and results by how they could have a callback in them.
func (call *Call) noteCarriers(values []operand) {
	for _, value := range values {
		switch {
		case value.register == empty:
		case holdsFunction(value.typ, directly):
			call.Callbacks = append(call.Callbacks, value.register)
		case holdsFunction(value.typ, nearby) || isLikeFunction(value.typ):
			call.Holders = append(call.Holders, value.register)
		}
	}
}
