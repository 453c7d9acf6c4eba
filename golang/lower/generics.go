package lower

// A generic function is lowered once for each list of type arguments, so that its calls of a type
// parameter's methods are ordinary calls.

import "go/types"

type bindings map[*types.TypeParam]types.Type

// An instance is a declared function, with its type arguments as a canonical tuple.
type instance struct {
	function      *types.Func
	typeArguments types.Type
}

func (p *Program) instanceOf(target callee) (instance, bindings) {
	origin := target.function.Origin()
	parameters, arguments := origin.Signature().TypeParams(), target.typeArguments
	if receiver := origin.Signature().Recv(); receiver != nil {
		parameters, arguments = origin.Signature().RecvTypeParams(), typesIn(namedIn(target.receiver.typ).TypeArgs())
	}
	bound := bindings{}
	var tuple []*types.Var
	for i, argument := range arguments {
		bound[parameters.At(i)] = argument
		tuple = append(tuple, types.NewParam(0, nil, "", argument))
	}
	return instance{origin, p.canonical(types.NewTuple(tuple...))}, bound
}

func (bound bindings) applyToAll(list *types.TypeList) (all []types.Type) {
	for _, t := range typesIn(list) {
		all = append(all, bound.apply(t))
	}
	return all
}

// apply replaces the type parameters in a type. It leaves those in an interface's methods, and in a
// type that's declared inside a generic function.
func (bound bindings) apply(t types.Type) types.Type {
	if len(bound) == 0 {
		return t
	}
	switch t := types.Unalias(t).(type) {
	case *types.TypeParam:
		if argument, ok := bound[t]; ok {
			return argument
		}
	case *types.Pointer:
		return types.NewPointer(bound.apply(t.Elem()))
	case *types.Slice:
		return types.NewSlice(bound.apply(t.Elem()))
	case *types.Array:
		return types.NewArray(bound.apply(t.Elem()), t.Len())
	case *types.Chan:
		return types.NewChan(t.Dir(), bound.apply(t.Elem()))
	case *types.Map:
		return types.NewMap(bound.apply(t.Key()), bound.apply(t.Elem()))
	case *types.Signature:
		return types.NewSignatureType(nil, nil, nil, bound.applyToTuple(t.Params()), bound.applyToTuple(t.Results()), t.Variadic())
	case *types.Struct:
		var fields []*types.Var
		var tags []string
		for i := range t.NumFields() {
			f := t.Field(i)
			fields = append(fields, types.NewField(f.Pos(), f.Pkg(), f.Name(), bound.apply(f.Type()), f.Embedded()))
			tags = append(tags, t.Tag(i))
		}
		return types.NewStruct(fields, tags)
	case *types.Named:
		if t.TypeArgs().Len() > 0 {
			// This can only fail when it's asked to validate the arguments.
			applied, _ := types.Instantiate(nil, t.Origin(), bound.applyToAll(t.TypeArgs()), false)
			return applied
		}
	}
	return t
}

// underlying replaces the type parameters inside a type that a generic function declares, too.
func (bound bindings) underlying(t types.Type) types.Type { return bound.apply(t.Underlying()) }

func (bound bindings) applyToTuple(tuple *types.Tuple) *types.Tuple {
	var applied []*types.Var
	for i := range tuple.Len() {
		applied = append(applied, types.NewParam(0, nil, "", bound.apply(tuple.At(i).Type())))
	}
	return types.NewTuple(applied...)
}
