// The Go side of golang.stet. It only converts values, for the packages in golang/.
package main

import (
	"go/token"

	"startuporder/golang/check"
	"startuporder/golang/lower"
)

func Select(files []SourceFile, origin Origin, tags []string) (Selection, error) {
	// The standard library has the same declarations without cgo, and is easier to check that way.
	names, imports, err := check.Select(each(files, toFile), tags, origin != OriginStandard)
	return Selection{Names: names, Imports: imports}, err
}

func Analyze(sources []Source) (Program, error) {
	fset := token.NewFileSet()
	packages, err := check.All(fset, each(sources, toSource))
	if err != nil {
		return Program{}, err
	}
	isStandard := map[string]bool{}
	for _, source := range sources {
		isStandard[source.Path] = source.Origin == OriginStandard
	}
	program := lower.Packages(fset, packages, isStandard)
	return Program{
		Files:        each(program.Files, fromFile),
		Packages:     each(program.Packages, fromPackage),
		Declarations: each(program.Declarations, fromDeclaration),
		Code: Code{
			Functions:      each(program.Functions, fromFunction),
			Variables:      each(program.Variables, fromVariable),
			Parts:          program.Parts,
			Tables:         program.Tables,
			LibraryStartup: program.LibraryStartup,
		},
	}, nil
}

func each[From, To any](items []From, convert func(From) To) []To {
	converted := make([]To, len(items))
	for i, item := range items {
		converted[i] = convert(item)
	}
	return converted
}

func toFile(file SourceFile) check.File { return check.File(file) }

func toSource(source Source) check.Source {
	return check.Source{
		Path:    source.Path,
		IsOwn:   source.Origin == OriginOwn,
		Files:   each(source.Files, toFile),
		Imports: source.Imports,
	}
}

func fromFile(file lower.File) File { return File(file) }

func fromVariable(names lower.VariableNames) Variable { return Variable(names) }

func fromDeclaration(declaration lower.Declaration) Declaration { return Declaration(declaration) }

func fromPackage(pkg lower.Package) Package {
	return Package{
		Path:          pkg.Path,
		Initializers:  each(pkg.Initializers, fromRoutine),
		InitFunctions: each(pkg.InitFunctions, fromRoutine),
	}
}

func fromRoutine(routine lower.Routine) Routine {
	return Routine{
		Name:      routine.Name,
		Site:      Site(routine.Site),
		Function:  routine.Function,
		Variables: routine.Variables,
	}
}

func fromFunction(function *lower.Function) Function {
	return Function{
		Name:          function.Name,
		Body:          function.Body,
		RegisterCount: function.RegisterCount,
		Parameters:    function.Parameters,
		Results:       function.Results,
		Instructions:  each(function.Instructions, fromInstruction),
		Callbacks:     function.Callbacks,
	}
}

func fromInstruction(instruction lower.Instruction) Instruction {
	switch i := instruction.(type) {
	case lower.Allocate:
		return InstructionAllocate(i)
	case lower.Variable:
		return InstructionVariable(i)
	case lower.Panicked:
		return InstructionPanicked(i)
	case lower.Part:
		return InstructionPart(i)
	case lower.Assign:
		return InstructionAssign(i)
	case lower.Load:
		return InstructionLoad(i)
	case lower.Store:
		return InstructionStore(i)
	case lower.Touch:
		return InstructionTouch{Address: i.Address, Mode: Mode(i.Mode), Site: (*Site)(i.Site)}
	case lower.Call:
		var callee Callee = CalleeFunction{i.Function}
		if i.Method != "" {
			callee = CalleeMethod{i.Method}
		}
		return InstructionCall{Call{
			Callee:          callee,
			Arguments:       i.Arguments,
			Results:         i.Results,
			Site:            (*Site)(i.Site),
			IsInterfaceCall: i.IsInterfaceCall,
			Callbacks:       i.Callbacks,
			Holders:         i.Holders,
			Guard:           i.Guard,
			HasInput:        i.HasInput,
		}}
	}
	panic("unknown instruction")
}
