package check

// To the type checker, each of C's types is the invalid one. It lets C.name do anything, but finds
// fault with other values of those types, as in t.n++.

import (
	"go/ast"
	"go/token"
	"go/types"
	"reflect"
	"strings"
)

// checkWithCgo lets the errors about C's types pass, and no others.
func checkWithCgo(config types.Config, path string, fset *token.FileSet, pkg *Package) (err error) {
	isInDoubt := false
	config.Error = func(problem error) {
		if strings.Contains(problem.(types.Error).Msg, "invalid type") {
			isInDoubt = true
		} else if err == nil {
			err = problem
		}
	}
	pkg.Types, _ = config.Check(path, fset, pkg.Files, pkg.Info)
	if err != nil || !isInDoubt {
		return err
	}

	// Any error can quote those words, and after its first the checker drops some others. So the
	// code also has to pass with no error at all, once C's values can't cause one.
	defer hideValuesOfC(pkg)()
	config.Error = nil
	_, err = config.Check(path, fset, pkg.Files, nil)
	return err
}

// hideValuesOfC puts each in a call of a bad expression. The checker still looks at such a call's
// argument, and then treats the result like C.name.
func hideValuesOfC(pkg *Package) (undo func()) {
	hidden := map[*ast.Expr]ast.Expr{}
	for _, file := range pkg.Files {
		ast.Inspect(file, func(node ast.Node) bool {
			if call, ok := node.(*ast.CallExpr); ok && takesAnyInvalidValue(call, pkg.Info) {
				return true
			}
			for _, place := range expressionsIn(node) {
				if known := pkg.Info.Types[*place]; known.IsValue() && isOfC(known.Type) && canBeHidden(*place) {
					hidden[place] = *place
				}
			}
			return true
		})
	}
	for place, e := range hidden {
		*place = &ast.CallExpr{Fun: &ast.BadExpr{From: e.Pos(), To: e.Pos()}, Args: []ast.Expr{e}, Rparen: e.End() - 1}
	}
	return func() {
		for place, e := range hidden {
			*place = e
		}
	}
}

// isOfC is true of C's types, and of pointers, channels and collections of them.
func isOfC(t types.Type) bool {
	if container, ok := types.Unalias(t).(interface{ Elem() types.Type }); ok {
		return isOfC(container.Elem())
	}
	return types.Unalias(t) == types.Typ[types.Invalid]
}

// A hidden argument would keep the checker from looking at the others, and from seeing that a panic
// ends its function. Only conversions and the other built-in functions find fault with C's values.
func takesAnyInvalidValue(call *ast.CallExpr, info *types.Info) bool {
	return info.Types[call.Fun].IsValue() || types.ExprString(call.Fun) == "panic"
}

// A receive in a select, and a literal that leaves out its type, are only valid where they stand.
func canBeHidden(e ast.Expr) bool {
	switch e := ast.Unparen(e).(type) {
	case *ast.UnaryExpr:
		return e.Op != token.ARROW
	case *ast.CompositeLit:
		return e.Type != nil
	}
	return true
}

// expressionsIn returns the places of a node's own expressions.
func expressionsIn(node ast.Node) (places []*ast.Expr) {
	if node == nil {
		return nil
	}
	fields := reflect.ValueOf(node).Elem()
	for i := range fields.NumField() {
		switch field := fields.Field(i).Addr().Interface().(type) {
		case *ast.Expr:
			places = append(places, field)
		case *[]ast.Expr:
			for at := range *field {
				places = append(places, &(*field)[at])
			}
		}
	}
	return places
}
