package lower

// The calls of a sync.Once. Each has the Once as its guard, and says whether its work has an input,
// so that it matters who gets there first.

import (
	"go/ast"
	"go/token"
	"go/types"
	"slices"
)

func (b *builder) callOnce(guard Register, function operand, pos token.Pos) (results []operand) {
	signature := function.typ.Underlying().(*types.Signature)
	call := Call{Method: callMethod, Arguments: []Register{function.register}, Guard: &guard, Site: b.optionalSite(pos)}
	call.Results = b.registers(signature.Results().Len())
	call.HasInput = b.hasOnceInput[pos]
	call.noteCarriers([]operand{function})
	b.emit(call)
	for i, register := range call.Results {
		results = append(results, operand{register, signature.Results().At(i).Type()})
	}
	return results
}

// onceWrapper returns a function value that is its own guard.
func (b *builder) onceWrapper(function operand) Register {
	signature := function.typ.Underlying().(*types.Signature)
	box := b.closure(b.helper(signature, func(b *builder, box Register, _ []operand) []operand {
		return b.callOnce(box, b.draw(box, signature), token.NoPos)
	}))
	b.store(b.contents(box, signature).register, function.register)
	return box
}

// noteOnceInputs finds the calls of Do whose work has an input. That's a parameter or a local
// variable of the function that calls Do, other than the one through which the Once is reached.
func (p *Program) noteOnceInputs(tree *ast.File, info *types.Info) {
	var path []ast.Node
	ast.Inspect(tree, func(node ast.Node) bool {
		if node == nil {
			path = path[:len(path)-1]
			return true
		}
		path = append(path, node)
		if call, ok := node.(*ast.CallExpr); ok {
			if once, method := methodIn(call.Fun, info); method != nil && onceRoleOf(method) == runsOnce {
				search := inputSearch{info, callerIn(path), rootOf(once, info), map[types.Object]bool{}}
				p.hasOnceInput[call.Lparen] = search.caller != nil && search.inWork(call.Args[0])
			}
		}
		return true
	})
}

// methodIn takes x.Method apart.
func methodIn(e ast.Expr, info *types.Info) (ast.Expr, *types.Func) {
	selector, _ := ast.Unparen(e).(*ast.SelectorExpr)
	if selection := info.Selections[selector]; selection != nil && selection.Kind() == types.MethodVal {
		return selector.X, selection.Obj().(*types.Func)
	}
	return nil, nil
}

// callerIn returns the function around a call. A literal that's called or passed to a call on the
// spot, as to a lock helper, is part of the function around it.
func callerIn(path []ast.Node) (caller ast.Node) {
	for i, node := range slices.Backward(path) {
		switch node.(type) {
		case *ast.FuncDecl:
			return node
		case *ast.FuncLit:
			caller = node
			if _, isInCall := path[i-1].(*ast.CallExpr); !isInCall {
				return caller
			}
		}
	}
	return caller
}

// rootOf returns the s of s.once, s.all[key].once, s.Once() or onceOf(s).
func rootOf(e ast.Expr, info *types.Info) types.Object {
	switch e := ast.Unparen(e).(type) {
	case *ast.Ident:
		return info.Uses[e]
	case *ast.SelectorExpr:
		return rootOf(e.X, info)
	case *ast.IndexExpr:
		return rootOf(e.X, info)
	case *ast.StarExpr:
		return rootOf(e.X, info)
	case *ast.UnaryExpr:
		return rootOf(e.X, info)
	case *ast.TypeAssertExpr:
		return rootOf(e.X, info)
	case *ast.CallExpr:
		if receiver, method := methodIn(e.Fun, info); method != nil {
			return rootOf(receiver, info)
		}
		if len(e.Args) == 1 {
			return rootOf(e.Args[0], info)
		}
	}
	return nil
}

type inputSearch struct {
	info   *types.Info
	caller ast.Node
	root   types.Object // through which the Once is reached
	seen   map[types.Object]bool
}

// inWork looks in a literal, in a method's receiver, or in those that the caller puts in a variable.
func (s inputSearch) inWork(work ast.Expr) bool {
	switch work := ast.Unparen(work).(type) {
	case *ast.FuncLit:
		return s.isReadIn(work)
	case *ast.SelectorExpr:
		receiver, method := methodIn(work, s.info)
		return method != nil && s.isReadIn(receiver)
	case *ast.Ident:
		variable := s.info.Uses[work]
		if !s.seen[variable] {
			s.seen[variable] = true
			return slices.ContainsFunc(s.valuesOf(variable), s.inWork)
		}
	}
	return false
}

func (s inputSearch) valuesOf(variable types.Object) (values []ast.Expr) {
	note := func(target ast.Expr, at int, from []ast.Expr) {
		if name, ok := target.(*ast.Ident); ok && s.info.ObjectOf(name) == variable && at < len(from) {
			values = append(values, from[at])
		}
	}
	ast.Inspect(s.caller, func(node ast.Node) bool {
		switch node := node.(type) {
		case *ast.AssignStmt:
			for at, target := range node.Lhs {
				note(target, at, node.Rhs)
			}
		case *ast.ValueSpec:
			for at, name := range node.Names {
				note(name, at, node.Values)
			}
		}
		return true
	})
	return values
}

// isReadIn counts each use of an input but an assignment to it. Whoever gets its address may read it.
func (s inputSearch) isReadIn(code ast.Node) (isRead bool) {
	assigned := map[ast.Expr]bool{}
	ast.Inspect(code, func(node ast.Node) bool {
		switch node := node.(type) {
		case *ast.AssignStmt:
			for _, target := range node.Lhs {
				assigned[s.wholeOf(target)] = node.Tok == token.ASSIGN
			}
		case *ast.Ident:
			variable, ok := s.info.Uses[node].(*types.Var)
			if ok && !variable.IsField() && variable != s.root && !assigned[node] {
				isRead = isRead || contains(s.caller, variable.Pos()) && !contains(code, variable.Pos())
			}
		}
		return !isRead
	})
	return isRead
}

// wholeOf returns the struct or array that a place is a part of, without following any pointer.
func (s inputSearch) wholeOf(place ast.Expr) ast.Expr {
	switch e := ast.Unparen(place).(type) {
	case *ast.SelectorExpr:
		if selection := s.info.Selections[e]; selection != nil && !selection.Indirect() {
			return s.wholeOf(e.X)
		}
	case *ast.IndexExpr:
		if t := s.info.TypeOf(e.X); t != nil {
			if _, isArray := t.Underlying().(*types.Array); isArray {
				return s.wholeOf(e.X)
			}
		}
	}
	return ast.Unparen(place)
}

func contains(node ast.Node, pos token.Pos) bool { return node.Pos() <= pos && pos < node.End() }
