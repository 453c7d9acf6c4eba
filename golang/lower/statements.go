package lower

import (
	"go/ast"
	"go/token"
	"go/types"
)

// body lowers a function. Its first parameter is for the receiver, whether or not it has one.
func (b *builder) body(signature *types.Signature, block *ast.BlockStmt) {
	id := int(block.Pos())
	b.function.Body = &id
	b.function.Parameters = b.registers(1 + signature.Params().Len())
	if receiver := signature.Recv(); receiver != nil {
		b.store(b.variable(receiver).register, b.function.Parameters[0])
	}
	for i, parameter := range b.function.Parameters[1:] {
		b.store(b.variable(signature.Params().At(i)).register, parameter)
	}
	for i := range signature.Results().Len() {
		result := signature.Results().At(i)
		b.locals[result] = b.allocate()
		b.results = append(b.results, operand{b.locals[result], b.bound.apply(result.Type())})
		b.function.Results = append(b.function.Results, b.load(b.results[i]).register)
	}
	ast.Inspect(block, b.statement)
}

// statement returns whether to go on to the node's children. Control flow doesn't matter, so a
// loop, a defer or a go statement is no more than its children.
func (b *builder) statement(node ast.Node) bool {
	switch s := node.(type) {
	case ast.Expr:
		b.value(s)
	case *ast.ExprStmt:
		dropped, isReceive := ast.Unparen(s.X).(*ast.UnaryExpr)
		if !isReceive {
			return true
		}
		b.receive(b.value(dropped.X), dropped.Pos()) // It copies nothing, as when it frees a semaphore.
	case *ast.TypeSpec:
	case *ast.ValueSpec:
		values := b.values(s.Values...)
		for i, name := range s.Names {
			b.write(b.address(name), nth(values, i), name.Pos())
		}
	case *ast.AssignStmt:
		b.assignment(s)
	case *ast.IncDecStmt:
		b.touch(b.address(s.X).register, Update, s.Pos())
	case *ast.SendStmt:
		queue := b.elements(b.value(s.Chan))
		b.touch(queue.register, Update, s.Pos())
		b.store(queue.register, b.convert(b.value(s.Value), queue.typ, s.Pos()).register)
	case *ast.ReturnStmt:
		values := b.values(s.Results...)
		for i, result := range b.results {
			b.store(result.register, b.convert(nth(values, i), result.typ, s.Pos()).register)
		}
	case *ast.TypeSwitchStmt:
		b.typeSwitch(s)
	case *ast.RangeStmt:
		items := b.rangeItems(s)
		for i, target := range []ast.Expr{s.Key, s.Value} {
			if target != nil {
				b.write(b.address(target), nth(items, i), target.Pos())
			}
		}
		ast.Inspect(s.Body, b.statement)
	default:
		return true
	}
	return false
}

func (b *builder) assignment(s *ast.AssignStmt) {
	if s.Tok != token.ASSIGN && s.Tok != token.DEFINE {
		b.value(s.Rhs[0])
		b.touch(b.address(s.Lhs[0]).register, Update, s.Pos())
		return
	}
	if call, ok := s.Rhs[0].(*ast.CallExpr); ok && len(s.Lhs) == 1 && s.Tok == token.ASSIGN &&
		b.builtinName(call) == "append" && types.ExprString(call.Args[0]) == types.ExprString(s.Lhs[0]) {
		list := b.address(s.Lhs[0])
		b.touch(list.register, Update, s.Pos())
		b.store(list.register, b.appended(call, b.load(list), b.values(call.Args[1:]...)).register)
		return
	}
	values := b.values(s.Rhs...)
	for i, target := range s.Lhs {
		b.write(b.address(target), nth(values, i), target.Pos())
	}
}

// rangeItems returns the values of a range loop's variables.
func (b *builder) rangeItems(s *ast.RangeStmt) []operand {
	container := b.container(s.X)
	items := b.elements(container)
	switch t := b.bound.underlying(container.typ).(type) {
	case *types.Map:
		key := b.load(operand{b.part(container.register, keyPart), t.Key()})
		return []operand{key, b.read(items, s.Pos())}
	case *types.Signature:
		return b.yielded(container, s.Pos())
	case *types.Chan:
		return []operand{b.read(b.receive(container, s.Pos()), s.Pos())}
	}
	index := operand{empty, types.Typ[types.Int]}
	if s.Value == nil {
		return []operand{index}
	}
	return []operand{index, b.read(items, s.Pos())}
}
