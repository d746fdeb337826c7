package gopackage

import (
	"go/ast"
	"go/token"
	"go/types"
)

// A Kind is spelled as its case is in source.stet.
type Kind string

const (
	Constant  Kind = "constant"
	Variable  Kind = "variable"
	NamedType Kind = "named_type"
	Function  Kind = "function"
	Method    Kind = "method"
)

// A Declaration is one name at the top level of a file, or one method.
type Declaration struct {
	Name  string
	Kind  Kind
	Place string
}

func (p *Package) declareAll(file *ast.File) {
	for _, declaration := range file.Decls {
		switch declaration := declaration.(type) {
		case *ast.FuncDecl:
			if declaration.Recv == nil {
				p.declare(declaration.Name, Function)
			} else {
				p.declare(declaration.Name, Method)
			}
		case *ast.GenDecl:
			p.declareGroup(declaration)
		}
	}
}

func (p *Package) declareGroup(group *ast.GenDecl) {
	for _, spec := range group.Specs {
		switch spec := spec.(type) {
		case *ast.TypeSpec:
			p.declare(spec.Name, NamedType)
		case *ast.ValueSpec:
			kind := Variable
			if group.Tok == token.CONST {
				kind = Constant
			}
			for _, name := range spec.Names {
				p.declare(name, kind)
			}
		}
	}
}

func (p *Package) declare(ident *ast.Ident, kind Kind) {
	name := ident.Name
	if kind == Method {
		name = receiverOf(p.info.Defs[ident]).Name() + "." + name
	}
	p.Declarations = append(p.Declarations, Declaration{name, kind, p.place(ident.Pos())})
}

// receiverOf returns the type that a method belongs to, looking through pointers and aliases.
func receiverOf(method types.Object) types.Object {
	receiver := types.Unalias(method.(*types.Func).Signature().Recv().Type())
	if pointer, ok := receiver.(*types.Pointer); ok {
		receiver = types.Unalias(pointer.Elem())
	}
	return receiver.(*types.Named).Origin().Obj()
}
