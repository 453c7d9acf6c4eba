package lower

import (
	"go/ast"
	"go/token"
	"go/types"
	"slices"

	"startuporder/golang/check"
)

type Declaration struct {
	File  int
	Needs []int
}

// declareVariables numbers a package's variables in source order, and notes what each waits for.
func (p *Program) declareVariables(pkg *check.Package) {
	variables, mentions := references(pkg)
	for _, variable := range variables {
		p.variableID(variable)
	}
	for _, variable := range variables {
		var needs []int
		seen := map[types.Object]bool{}
		waiting := slices.Clone(mentions[variable])
		for len(waiting) > 0 {
			object := waiting[0]
			waiting = waiting[1:]
			if _, isDeclaredHere := mentions[object]; !isDeclaredHere || seen[object] {
				continue
			}
			seen[object] = true
			if needed, ok := object.(*types.Var); ok {
				needs = append(needs, p.variableID(needed))
			} else {
				waiting = append(waiting, mentions[object]...)
			}
		}
		p.Declarations = append(p.Declarations, Declaration{p.site(variable.Pos()).File, needs})
	}
}

// references returns a package's variables, and what each variable or function mentions.
func references(pkg *check.Package) (variables []*types.Var, mentions map[types.Object][]types.Object) {
	mentions = map[types.Object][]types.Object{}
	note := func(name *ast.Ident, nodes ...ast.Node) {
		object := pkg.Info.Defs[name]
		mentions[object] = nil
		for _, node := range nodes {
			ast.Inspect(node, func(node ast.Node) bool {
				if use, ok := node.(*ast.Ident); ok && pkg.Info.Uses[use] != nil {
					mentions[object] = append(mentions[object], pkg.Info.Uses[use])
				}
				return true
			})
		}
		if variable, ok := object.(*types.Var); ok {
			variables = append(variables, variable)
		}
	}
	for _, tree := range pkg.Files {
		ast.Inspect(tree, func(node ast.Node) bool {
			switch node := node.(type) {
			case *ast.File:
				return true
			case *ast.GenDecl:
				return node.Tok == token.VAR // Nothing waits for what a constant mentions.
			case *ast.FuncDecl:
				if node.Body != nil { // Nothing waits for what a signature mentions.
					note(node.Name, node.Body)
				}
			case *ast.ValueSpec:
				for i, name := range node.Names {
					note(name, sourcesOf(node, i)...)
				}
			}
			return false
		})
	}
	return variables, mentions
}

// sourcesOf returns the type and the value of one name in a declaration, where it has them.
func sourcesOf(spec *ast.ValueSpec, index int) (nodes []ast.Node) {
	if spec.Type != nil {
		nodes = append(nodes, spec.Type)
	}
	if len(spec.Values) > 0 {
		nodes = append(nodes, spec.Values[min(index, len(spec.Values)-1)])
	}
	return nodes
}
