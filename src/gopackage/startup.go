package gopackage

import (
	"go/ast"
	"go/types"
)

// A DirectUse is a variable that some code names as it runs, or a function or a method that it
// calls by name.
type DirectUse struct {
	From, To int
}

// hasCall says whether a call is written anywhere in a value. A conversion isn't one.
func (p *Package) hasCall(value ast.Expr) bool {
	for node := range ast.Preorder(value) {
		if call, ok := node.(*ast.CallExpr); ok && !p.info.Types[call.Fun].IsType() {
			return true
		}
	}
	return false
}

func (p *Package) findDirectUses() {
	for from, declaration := range p.Declarations {
		if declaration.runs == nil {
			continue
		}
		seen := map[int]bool{from: true}
		for _, object := range p.usedDirectly(declaration.runs) {
			// Locals, fields, imported names and the methods of interfaces aren't declarations.
			if to, ok := p.declarationOf[object]; ok && !seen[to] {
				seen[to] = true
				p.DirectUses = append(p.DirectUses, DirectUse{from, to})
			}
		}
	}
}

// usedDirectly skips any function that's only passed or stored, whether it's named or a literal.
func (p *Package) usedDirectly(code ast.Node) (used []types.Object) {
	isCalled := map[ast.Expr]bool{}
	ast.Inspect(code, func(node ast.Node) bool {
		switch node := node.(type) {
		case *ast.CallExpr:
			isCalled[callee(node.Fun)] = true
		case *ast.RangeStmt: // Ranging over a function calls it.
			isCalled[callee(node.X)] = true
		case *ast.FuncLit:
			return isCalled[node]
		case *ast.Ident:
			switch object := p.info.Uses[node].(type) {
			case *types.Var:
				used = append(used, object)
			case *types.Func:
				if isCalled[node] {
					used = append(used, object.Origin())
				}
			}
		}
		return true
	})
	return used
}

// callee returns the f of (f), x.f and f[T].
func callee(function ast.Expr) ast.Expr {
	switch function := function.(type) {
	case *ast.ParenExpr:
		return callee(function.X)
	case *ast.IndexExpr:
		return callee(function.X)
	case *ast.IndexListExpr:
		return callee(function.X)
	case *ast.SelectorExpr:
		return function.Sel
	}
	return function
}
