package gopackage

import (
	"go/ast"
	"go/token"
	"go/types"
)

// A Kind is spelled as its case is in source.stet.
type Kind string

const (
	Constant  Kind = "constant"
	Variable  Kind = "variable"
	NamedType Kind = "named_type"
	Function  Kind = "function"
	Method    Kind = "method"
)

// A Declaration is one name at the top level of a file, or one method.
type Declaration struct {
	Name      string
	Kind      Kind
	File      string
	Place     string
	IsStartup bool

	object types.Object
	// The code that moves with it. No code belongs to two declarations.
	syntax []ast.Node
	// The code that runs when it's called, or as start-up code. It's nil for anything else.
	runs ast.Node
}

func (p *Package) declareAll(file *ast.File) {
	for _, declaration := range file.Decls {
		switch declaration := declaration.(type) {
		case *ast.FuncDecl:
			p.declareFunction(declaration)
		case *ast.GenDecl:
			p.declareGroup(declaration)
		}
	}
}

func (p *Package) declareFunction(function *ast.FuncDecl) {
	kind := Function
	if function.Recv != nil {
		kind = Method
	}
	declared := p.declare(function.Name, kind, function)
	declared.IsStartup, declared.runs = declared.Name == "init", function
}

func (p *Package) declareGroup(group *ast.GenDecl) {
	first := len(p.Declarations)
	for _, spec := range group.Specs {
		switch spec := spec.(type) {
		case *ast.TypeSpec:
			p.declare(spec.Name, NamedType, spec)
		case *ast.ValueSpec:
			if group.Tok == token.CONST {
				p.declareValues(spec, Constant)
			} else {
				p.declareValues(spec, Variable)
			}
		}
	}
	if group.Tok == token.CONST && p.dependsOnOrder(group) {
		p.bindFrom(first, SameSequence)
	}
}

// declareValues gives each name its own value, and the first name whatever they share.
func (p *Package) declareValues(spec *ast.ValueSpec, kind Kind) {
	first := len(p.Declarations)
	for i, name := range spec.Names {
		syntax := []ast.Node{name}
		if i == 0 && spec.Type != nil {
			syntax = append(syntax, spec.Type)
		}
		if i < len(spec.Values) {
			syntax = append(syntax, spec.Values[i])
		}
		declared := p.declare(name, kind, syntax...)
		if kind == Variable && name.Name == "_" && len(spec.Values) > 0 {
			// In `var a, _ = f()`, one call gives every name its value.
			if value := spec.Values[min(i, len(spec.Values)-1)]; p.hasCall(value) {
				declared.IsStartup, declared.runs = true, value
			}
		}
	}
	p.bindFrom(first, SameList)
}

func (p *Package) declare(ident *ast.Ident, kind Kind, syntax ...ast.Node) *Declaration {
	name, object := ident.Name, p.info.Defs[ident]
	if kind == Method {
		name = receiverOf(object).Name() + "." + name
	}
	p.declarationOf[object] = len(p.Declarations)
	p.Declarations = append(p.Declarations, Declaration{
		Name: name, Kind: kind, File: p.fileSet.File(ident.Pos()).Name(), Place: p.place(ident.Pos()),
		object: object, syntax: syntax,
	})
	return &p.Declarations[len(p.Declarations)-1]
}

// inspect calls visit with each node of each declaration's code, in order.
func (p *Package) inspect(visit func(declaration int, node ast.Node)) {
	for i, declaration := range p.Declarations {
		for _, root := range declaration.syntax {
			for node := range ast.Preorder(root) {
				visit(i, node)
			}
		}
	}
}

// receiverOf returns the type that a method belongs to, looking through pointers and aliases.
func receiverOf(method types.Object) types.Object {
	receiver := types.Unalias(method.(*types.Func).Signature().Recv().Type())
	if pointer, ok := receiver.(*types.Pointer); ok {
		receiver = types.Unalias(pointer.Elem())
	}
	return receiver.(*types.Named).Origin().Obj()
}
