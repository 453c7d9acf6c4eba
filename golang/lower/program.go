// Package lower turns checked packages into the plain data that src/program.stet describes.
package lower

import (
	"go/ast"
	"go/token"
	"strings"

	"startuporder/golang/check"
)

type Site struct{ File, Line int }

type Routine struct {
	Name string
	Site Site
}

type Package struct {
	Path                        string
	Initializers, InitFunctions []Routine
}

type Program struct {
	Files    []string
	Packages []Package

	fset    *token.FileSet
	fileIDs map[*token.File]int
}

func Packages(fset *token.FileSet, packages []*check.Package) *Program {
	p := &Program{fset: fset, fileIDs: map[*token.File]int{}}
	for _, pkg := range packages {
		p.declare(pkg)
	}
	for _, pkg := range packages {
		p.Packages = append(p.Packages, Package{
			Path:          pkg.Types.Path(),
			Initializers:  p.initializers(pkg),
			InitFunctions: p.initFunctions(pkg),
		})
	}
	return p
}

func (p *Program) declare(pkg *check.Package) {
	for _, tree := range pkg.Files {
		file := p.fset.File(tree.Pos())
		p.fileIDs[file] = len(p.Files)
		p.Files = append(p.Files, file.Name())
	}
}

func (p *Program) initializers(pkg *check.Package) (routines []Routine) {
	for _, initializer := range pkg.Info.InitOrder {
		var names []string
		for _, variable := range initializer.Lhs {
			names = append(names, variable.Name())
		}
		routines = append(routines, Routine{strings.Join(names, ", "), p.site(initializer.Lhs[0].Pos())})
	}
	return routines
}

func (p *Program) initFunctions(pkg *check.Package) (routines []Routine) {
	for _, tree := range pkg.Files {
		for _, declaration := range tree.Decls {
			if f, ok := declaration.(*ast.FuncDecl); ok && f.Recv == nil && f.Name.Name == "init" {
				routines = append(routines, Routine{"init", p.site(f.Pos())})
			}
		}
	}
	return routines
}

// site ignores //line comments, since it's a file's real name that decides the order.
func (p *Program) site(pos token.Pos) Site {
	file := p.fset.File(pos)
	return Site{p.fileIDs[file], file.PositionFor(pos, false).Line}
}
