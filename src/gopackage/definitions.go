package gopackage

import (
	"go/ast"
	"go/token"
	"go/types"
)

// A definition is where the source brings in a private name: one at the top level, a field or a method.
type definition struct {
	name        string // As a plan shows it, such as Invoice.total.
	at          token.Pos
	object      types.Object
	declaration int
}

// An embedding is a field that takes its name from one of this package's top-level types.
type embedding struct {
	definition
	typ types.Object
}

// findDefinitions returns the embeddings apart from the other definitions, each in the order of the
// source. A member is found once, though writeOutRepeats may have copied it, with its position.
func (p *Package) findDefinitions() (definitions []definition, embeddings []embedding) {
	seen := map[token.Pos]bool{}
	p.inspect(func(declaration int, node ast.Node) {
		ident, ok := node.(*ast.Ident)
		if !ok || ident.IsExported() {
			return
		}
		object, owner := p.info.Defs[ident], p.Declarations[declaration]
		if object == owner.object {
			definitions = append(definitions, definition{owner.Name, ident.Pos(), object, declaration})
			return
		}
		if !isMember(object) || seen[ident.Pos()] {
			return
		}
		seen[ident.Pos()] = true
		member := definition{owner.Name + "." + ident.Name, ident.Pos(), object, declaration}
		if typ := p.info.Uses[ident]; typ != nil && typ.Parent() == p.checked.Scope() {
			embeddings = append(embeddings, embedding{member, typ})
		} else {
			definitions = append(definitions, member)
		}
	})
	return definitions, embeddings
}

// isMember says whether an object inside a declaration is a field or an interface's method.
func isMember(object types.Object) bool {
	_, isMethod := object.(*types.Func)
	return isMethod || isField(object)
}

func isField(object types.Object) bool {
	variable, ok := object.(*types.Var)
	return ok && variable.IsField()
}
