// Package check parses and type-checks packages whose files are already in memory.
package check

import (
	"bytes"
	"fmt"
	"go/ast"
	"go/build"
	"go/parser"
	"go/token"
	"go/types"
	"io"
	"path"
	"slices"
	"strconv"
)

type File struct {
	Name     string
	Contents []byte
}

type Source struct {
	Path    string
	IsOwn   bool // The bodies of other packages' functions are skipped.
	Files   []File
	Imports map[string]string
}

type Package struct {
	Types *types.Package
	Files []*ast.File
	Info  *types.Info
}

// Select returns the names of the files that Go would build, and the paths that they import.
func Select(files []File, tags []string, allowCgo bool) (names, imports []string, err error) {
	context := build.Default
	context.BuildTags = tags
	context.CgoEnabled = context.CgoEnabled && allowCgo
	for _, file := range files {
		context.OpenFile = func(string) (io.ReadCloser, error) {
			return io.NopCloser(bytes.NewReader(file.Contents)), nil
		}
		matches, err := context.MatchFile(path.Split(file.Name))
		if err != nil {
			return nil, nil, err
		}
		if !matches {
			continue
		}
		paths, err := importsOf(file)
		if err != nil {
			return nil, nil, err
		}
		if context.CgoEnabled || !slices.Contains(paths, "C") {
			names = append(names, file.Name)
			imports = append(imports, paths...)
		}
	}
	imports = slices.DeleteFunc(imports, func(path string) bool { return path == "C" || path == "unsafe" })
	slices.Sort(imports)
	return names, slices.Compact(imports), nil
}

func importsOf(file File) (paths []string, err error) {
	header, err := parser.ParseFile(token.NewFileSet(), file.Name, file.Contents, parser.ImportsOnly)
	if err != nil {
		return nil, err
	}
	for _, spec := range header.Imports {
		path, err := strconv.Unquote(spec.Path.Value)
		if err != nil {
			return nil, err
		}
		paths = append(paths, path)
	}
	return paths, nil
}

type importer func(path string) *types.Package

func (find importer) Import(path string) (*types.Package, error) {
	if path == "unsafe" {
		return types.Unsafe, nil
	}
	return find(path), nil
}

// All checks each source, which has to come after its imports, and returns the module's own.
func All(fset *token.FileSet, sources []Source) (own []*Package, err error) {
	checked := map[string]*types.Package{}
	for _, source := range sources {
		pkg, err := one(fset, source, func(path string) *types.Package { return checked[source.Imports[path]] })
		if err != nil {
			return nil, fmt.Errorf("package %s: %w", source.Path, err)
		}
		checked[source.Path] = pkg.Types
		if source.IsOwn {
			own = append(own, pkg)
		}
	}
	return own, nil
}

func one(fset *token.FileSet, source Source, imports importer) (pkg *Package, err error) {
	pkg = &Package{}
	for _, file := range source.Files {
		tree, err := parser.ParseFile(fset, file.Name, file.Contents, parser.SkipObjectResolution)
		if err != nil {
			return nil, err
		}
		pkg.Files = append(pkg.Files, tree)
	}
	// The go command passes the files that use cgo to the compiler after all the others.
	withCgo := slices.DeleteFunc(slices.Clone(pkg.Files), func(f *ast.File) bool { return !UsesCgo(f) })
	pkg.Files = append(slices.DeleteFunc(pkg.Files, UsesCgo), withCgo...)
	if source.IsOwn || len(withCgo) > 0 {
		pkg.Info = &types.Info{
			Types:      map[ast.Expr]types.TypeAndValue{},
			Defs:       map[*ast.Ident]types.Object{},
			Uses:       map[*ast.Ident]types.Object{},
			Implicits:  map[ast.Node]types.Object{},
			Instances:  map[*ast.Ident]types.Instance{},
			Selections: map[*ast.SelectorExpr]*types.Selection{},
		}
	}
	config := types.Config{
		Importer:         imports,
		FakeImportC:      true,
		IgnoreFuncBodies: !source.IsOwn,
		Sizes:            types.SizesFor("gc", build.Default.GOARCH),
	}
	if len(withCgo) > 0 {
		return pkg, checkWithCgo(config, source.Path, fset, pkg)
	}
	pkg.Types, err = config.Check(source.Path, fset, pkg.Files, pkg.Info)
	return pkg, err
}

func UsesCgo(file *ast.File) bool {
	return slices.ContainsFunc(file.Imports, func(spec *ast.ImportSpec) bool { return spec.Path.Value == `"C"` })
}
