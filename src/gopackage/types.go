package gopackage

// What types are made of: their members, and the types that a constraint allows.

import (
	"go/types"
	"slices"
	"strings"
)

// membersOf returns the fields and methods of a type and of all that it embeds, by their Id. Unlike
// a method set, it includes those that another member hides.
func membersOf(root types.Type) map[string][]types.Object {
	members := map[string][]types.Object{}
	add := func(member types.Object) { members[member.Id()] = append(members[member.Id()], member) }
	seen := map[*types.Named][]types.Type{} // A struct may embed a pointer to itself.
	var visit func(types.Type)
	visit = func(typ types.Type) {
		if pointer, ok := types.Unalias(typ).(*types.Pointer); ok {
			typ = pointer.Elem()
		}
		if named, ok := types.Unalias(typ).(*types.Named); ok {
			instances := seen[named.Origin()]
			if slices.ContainsFunc(instances, func(other types.Type) bool { return types.Identical(other, named) }) {
				return
			}
			seen[named.Origin()] = append(instances, named)
			for i := range named.NumMethods() {
				add(named.Method(i))
			}
		}
		for _, member := range ownMembers(typ) {
			add(member)
			if field, ok := member.(*types.Var); ok && field.Embedded() {
				visit(field.Type())
			}
		}
	}
	visit(root)
	return members
}

// ownMembers returns a struct's fields or an interface's methods.
func ownMembers(typ types.Type) (members []types.Object) {
	switch typ := typ.Underlying().(type) {
	case *types.Interface:
		for i := range typ.NumMethods() {
			members = append(members, typ.Method(i))
		}
	case *types.Struct:
		for i := range typ.NumFields() {
			members = append(members, typ.Field(i))
		}
	}
	return members
}

func memberNames(typ types.Type) string {
	var names []string
	for _, member := range ownMembers(typ) {
		names = append(names, member.Id())
	}
	return strings.Join(names, " ")
}

// structsBehind returns the structs that a value of this type may be, or may point to.
func structsBehind(typ types.Type) []*types.Struct {
	terms := termsOf(typ)
	for _, term := range terms {
		if pointer, ok := term.(*types.Pointer); ok {
			terms = append(terms, termsOf(pointer.Elem())...)
		}
	}
	return structsAmong(terms)
}

// termsOf returns the underlying type, or each one that a type parameter or a constraint allows.
func termsOf(typ types.Type) (terms []types.Type) {
	seen := map[types.Type]bool{} // Constraints may embed the same one by many routes.
	var visit func(types.Type)
	visit = func(typ types.Type) {
		if seen[typ] {
			return
		}
		seen[typ] = true
		switch typ := typ.Underlying().(type) {
		case *types.Interface:
			for i := range typ.NumEmbeddeds() {
				visit(typ.EmbeddedType(i))
			}
		case *types.Union:
			for i := range typ.Len() {
				visit(typ.Term(i).Type())
			}
		default:
			terms = append(terms, typ)
		}
	}
	visit(typ)
	return terms
}

func structsAmong(terms []types.Type) (structs []*types.Struct) {
	for _, term := range terms {
		if structure, ok := term.(*types.Struct); ok {
			structs = append(structs, structure)
		}
	}
	return structs
}
