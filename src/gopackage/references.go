package gopackage

import (
	"go/ast"
	"go/types"
)

// A Reference is the first place where one declaration names another.
type Reference struct {
	From, To int
	Place    string
}

// A BondKind is spelled as its case is in source.stet.
type BondKind string

const (
	MethodOfType BondKind = "method_of_type"
	SameList     BondKind = "same_list"
	SameSequence BondKind = "same_sequence"
)

// A Bond joins two declarations that Go doesn't allow to be in different packages.
type Bond struct {
	First, Second int
	Kind          BondKind
}

// findReferences leaves out fields and methods. Selecting one needs no import, and the value that
// it's selected from always leads to its type through other references.
func (p *Package) findReferences() {
	seen := map[[2]int]bool{}
	p.inspect(func(from int, node ast.Node) {
		ident, ok := node.(*ast.Ident)
		if !ok {
			return
		}
		object := p.info.Uses[ident]
		if object == nil || object.Parent() != p.checked.Scope() {
			return
		}
		if to := p.declarationOf[object]; to != from && !seen[[2]int{from, to}] {
			seen[[2]int{from, to}] = true
			p.References = append(p.References, Reference{from, to, p.place(ident.Pos())})
		}
	})
}

func (p *Package) bindMethods() {
	for i, declaration := range p.Declarations {
		if declaration.Kind == Method {
			receiver := p.declarationOf[receiverOf(declaration.object)]
			p.Bonds = append(p.Bonds, Bond{receiver, i, MethodOfType})
		}
	}
}

// bindFrom binds the declaration at first to all those that have been added since.
func (p *Package) bindFrom(first int, kind BondKind) {
	for i := first + 1; i < len(p.Declarations); i++ {
		p.Bonds = append(p.Bonds, Bond{first, i, kind})
	}
}

// dependsOnOrder says whether a constant in the group uses iota or repeats the line above it.
func (p *Package) dependsOnOrder(group *ast.GenDecl) bool {
	for node := range ast.Preorder(group) {
		switch node := node.(type) {
		case *ast.ValueSpec:
			if len(node.Values) == 0 {
				return true
			}
		case *ast.Ident:
			if p.info.Uses[node] == types.Universe.Lookup("iota") {
				return true
			}
		}
	}
	return false
}
