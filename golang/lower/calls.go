package lower

import "go/ast"

func (b *builder) call(e *ast.CallExpr) []operand {
	if b.info.Types[e.Fun].IsType() {
		return []operand{b.convert(b.value(e.Args[0]), b.typeOf(e.Fun), e.Pos())}
	}
	b.values(e.Args...)
	return nil
}
