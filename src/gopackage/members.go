package gopackage

import (
	"go/types"
	"slices"
)

// membersOf returns the fields and methods of a type and of all that it embeds, by their Id. Unlike
// a method set, it includes those that another member hides.
func membersOf(root types.Type) map[string][]types.Object {
	members := map[string][]types.Object{}
	add := func(member types.Object) { members[member.Id()] = append(members[member.Id()], member) }
	seen := map[*types.Named][]types.Type{} // A struct may embed a pointer to itself.
	var visit func(types.Type)
	visit = func(typ types.Type) {
		if pointer, ok := types.Unalias(typ).(*types.Pointer); ok {
			typ = pointer.Elem()
		}
		if named, ok := types.Unalias(typ).(*types.Named); ok {
			instances := seen[named.Origin()]
			if slices.ContainsFunc(instances, func(other types.Type) bool { return types.Identical(other, named) }) {
				return
			}
			seen[named.Origin()] = append(instances, named)
			for i := range named.NumMethods() {
				add(named.Method(i))
			}
		}
		switch typ := typ.Underlying().(type) {
		case *types.Interface:
			for i := range typ.NumMethods() {
				add(typ.Method(i))
			}
		case *types.Struct:
			for i := range typ.NumFields() {
				add(typ.Field(i))
				if typ.Field(i).Embedded() {
					visit(typ.Field(i).Type())
				}
			}
		}
	}
	visit(root)
	return members
}
