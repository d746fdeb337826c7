package gopackage

// A constant with no value repeats the line above it. The checker then reads that line's syntax again,
// and keeps only what it found the last time. In a function, that can differ from the first. With
// `const (unit = unit << iota; double)`, it finds the top-level unit, and then the local one.

import (
	"go/ast"
	"go/token"
	"reflect"
	"slices"
)

// writeOutRepeats gives a line its own copy of what it repeats, wherever a name in that may have come
// to mean something else. The copy keeps the original's positions. It says whether there was any such
// line. The files have to be valid.
func writeOutRepeats(syntax []*ast.File) (changed bool) {
	for _, file := range syntax {
		for node := range ast.Preorder(file) {
			if statement, ok := node.(*ast.DeclStmt); ok {
				if group := statement.Decl.(*ast.GenDecl); group.Tok == token.CONST && writeOutGroup(group) {
					changed = true
				}
			}
		}
	}
	return changed
}

func writeOutGroup(group *ast.GenDecl) (changed bool) {
	var repeated *ast.ValueSpec
	var isUsed map[string]bool
	justHidden := false // Whether the line above declares a name that's used in what's repeated.
	for _, spec := range group.Specs {
		line := spec.(*ast.ValueSpec)
		if len(line.Values) > 0 {
			repeated = &ast.ValueSpec{Type: line.Type, Values: line.Values}
			isUsed = namesIn(repeated)
		} else if justHidden {
			own := deepCopy(reflect.ValueOf(repeated)).Interface().(*ast.ValueSpec)
			line.Type, line.Values, changed = own.Type, own.Values, true
		}
		justHidden = slices.ContainsFunc(line.Names, func(name *ast.Ident) bool { return isUsed[name.Name] })
	}
	return changed
}

func namesIn(code ast.Node) map[string]bool {
	names := map[string]bool{}
	for node := range ast.Preorder(code) {
		if ident, ok := node.(*ast.Ident); ok {
			names[ident.Name] = true
		}
	}
	return names
}

// deepCopy copies a syntax tree, which go/ast has no function for.
func deepCopy(original reflect.Value) reflect.Value {
	if original.IsZero() {
		return original
	}
	switch original.Kind() {
	case reflect.Interface:
		return deepCopy(original.Elem())
	case reflect.Pointer:
		node := reflect.New(original.Type().Elem())
		for i := range node.Elem().NumField() {
			node.Elem().Field(i).Set(deepCopy(original.Elem().Field(i)))
		}
		return node
	case reflect.Slice:
		list := reflect.MakeSlice(original.Type(), original.Len(), original.Len())
		for i := range list.Len() {
			list.Index(i).Set(deepCopy(original.Index(i)))
		}
		return list
	}
	return original
}
