// Package lower turns checked packages into the plain data that src/program.stet describes.
//
// Only the module's own code is read. A library is any package outside the module, and is either
// in the standard library or a dependency.
package lower

import (
	"go/ast"
	"go/token"
	"go/types"
	"strings"

	"startuporder/golang/check"
)

type File struct {
	Name    string
	UsesCgo bool
}

type VariableNames struct{ Name, FullName string }

type Routine struct {
	Name      string
	Site      Site
	Function  int
	Variables []int
}

type Package struct {
	Path                        string
	Initializers, InitFunctions []Routine
}

type Program struct {
	Files          []File
	Packages       []Package
	Declarations   []Declaration
	Functions      []*Function
	Variables      []VariableNames
	Parts          []string
	LibraryStartup int
	Tables         []map[string]int

	fset         *token.FileSet
	libraries    *builder // writes LibraryStartup
	fileIDs      map[*token.File]int
	variableIDs  map[*types.Var]int
	partIDs      map[any]int
	functionIDs  map[instance]int
	declarations map[*types.Func]declaration
	tableIDs     map[types.Type]int
	types        map[string][]types.Type
	treaterIDs   map[treater]int
	hasOnceInput map[token.Pos]bool // by the position of a call of Do
	isOwn        map[*types.Package]bool
	isStandard   map[string]bool

	opaqueTables   []*opaqueTable
	assertions     []types.Type
	opaqueCalls    []opaqueCall
	standInIDs     map[opaqueCall]int
	functionTables map[functionOrigin]int
}

type declaration struct {
	body *ast.BlockStmt
	info *types.Info
}

// The parts that every program has.
const (
	elementPart = iota // all the elements of a container
	keyPart            // all the keys of a map
	sparePart          // of a shortened slice, which points at the array that appending overwrites
)

func Packages(fset *token.FileSet, packages []*check.Package, isStandard map[string]bool) *Program {
	p := &Program{
		Parts:        []string{elementPart: "[…]", keyPart: "", sparePart: ""},
		fset:         fset,
		fileIDs:      map[*token.File]int{},
		variableIDs:  map[*types.Var]int{},
		partIDs:      map[any]int{},
		functionIDs:  map[instance]int{},
		declarations: map[*types.Func]declaration{},
		tableIDs:     map[types.Type]int{},
		types:        map[string][]types.Type{},
		treaterIDs:   map[treater]int{},
		hasOnceInput: map[token.Pos]bool{},
		isOwn:        map[*types.Package]bool{},
		isStandard:   isStandard,

		standInIDs:     map[opaqueCall]int{},
		functionTables: map[functionOrigin]int{},
	}
	p.LibraryStartup, p.libraries = p.newFunction(nil, nil)
	for _, pkg := range packages {
		p.declare(pkg)
		p.declareVariables(pkg)
	}
	for _, pkg := range packages {
		p.Packages = append(p.Packages, Package{
			Path:          pkg.Types.Path(),
			Initializers:  p.initializers(pkg),
			InitFunctions: p.initFunctions(pkg),
		})
	}
	return p
}

func (p *Program) declare(pkg *check.Package) {
	p.isOwn[pkg.Types] = true
	for _, tree := range pkg.Files {
		file := p.fset.File(tree.Pos())
		p.fileIDs[file] = len(p.Files)
		p.Files = append(p.Files, File{file.Name(), check.UsesCgo(tree)})
		p.noteOnceInputs(tree, pkg.Info)
		for _, node := range tree.Decls {
			if f, ok := node.(*ast.FuncDecl); ok && f.Body != nil {
				p.declarations[pkg.Info.Defs[f.Name].(*types.Func)] = declaration{f.Body, pkg.Info}
			}
		}
	}
}

func (p *Program) initializers(pkg *check.Package) (routines []Routine) {
	for _, initializer := range pkg.Info.InitOrder {
		var names []string
		var variables []int
		for _, variable := range initializer.Lhs {
			names = append(names, variable.Name())
			variables = append(variables, p.variableID(variable))
		}
		name := strings.Join(names, ", ")
		id, b := p.newFunction(&name, pkg.Info)
		values := b.values(initializer.Rhs)
		for i, variable := range initializer.Lhs {
			b.write(b.variable(variable), nth(values, i), variable.Pos())
		}
		routines = append(routines, Routine{name, p.site(initializer.Lhs[0].Pos()), id, variables})
	}
	return routines
}

func (p *Program) initFunctions(pkg *check.Package) (routines []Routine) {
	for _, tree := range pkg.Files {
		for _, node := range tree.Decls {
			if f, ok := node.(*ast.FuncDecl); ok && f.Recv == nil && f.Name.Name == "init" {
				id := p.functionID(callee{function: pkg.Info.Defs[f.Name].(*types.Func)})
				routines = append(routines, Routine{"init", p.site(f.Pos()), id, nil})
			}
		}
	}
	return routines
}

// site ignores //line comments, since it's a file's real name that decides the order.
func (p *Program) site(pos token.Pos) Site {
	file := p.fset.File(pos)
	return Site{p.fileIDs[file], file.PositionFor(pos, false).Line}
}

func (p *Program) newFunction(name *string, info *types.Info) (int, *builder) {
	function := &Function{Name: name, RegisterCount: empty + 1}
	p.Functions = append(p.Functions, function)
	b := &builder{Program: p, function: function, info: info, locals: map[*types.Var]Register{}, isLocal: map[Register]bool{}}
	return len(p.Functions) - 1, b
}

func (p *Program) variableID(variable *types.Var) int {
	_, isKnown := p.variableIDs[variable]
	names := VariableNames{variable.Pkg().Name() + "." + variable.Name(), variable.Pkg().Path() + "." + variable.Name()}
	id := intern(p.variableIDs, variable, &p.Variables, names)
	if !isKnown && !p.isOwn[variable.Pkg()] {
		p.libraries.fillVariable(variable, id)
	}
	return id
}

func (b *builder) fillVariable(variable *types.Var, id int) {
	place := b.variable(variable)
	if isFunction(place.typ) {
		b.store(place.register, b.opaqueFunction(place.typ, variable))
		return
	}
	// A site of its own keeps the variable's objects apart from the others'.
	b.emit(Call{Function: b.treaterID(place.typ, creates), Arguments: []Register{place.register}, Site: &Site{Line: id}})
}

// fieldPart goes by name, so that it's the same after a conversion between struct types.
func (p *Program) fieldPart(field *types.Var) int {
	return p.partID(field.Name(), "."+field.Name())
}

func (p *Program) partID(key any, label string) int { return intern(p.partIDs, key, &p.Parts, label) }

// intern returns the position of a key's item in a list, and adds the item if the key is new.
func intern[K comparable, T any](ids map[K]int, key K, list *[]T, item T) int {
	if _, ok := ids[key]; !ok {
		ids[key] = len(*list)
		*list = append(*list, item)
	}
	return ids[key]
}
