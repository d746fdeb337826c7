package main

// Code can compile after a split and still do something else. These checks look for that.

import (
	"go/types"
	"log"
	"slices"
	"strings"
)

// moved returns what a top-level name of the old package has become.
func moved(old types.Object) types.Object {
	name := old.Name()
	if usersOf(old) != nil {
		name = publicPrefix + name
	}
	return checked["new/"+homeOf(old.Name(), old.Pos())].Scope().Lookup(name)
}

// A constant takes its value from its place in a group, if it uses iota or repeats a line.
func compareConstants(original *types.Package) {
	for _, name := range original.Scope().Names() {
		if old, ok := original.Scope().Lookup(name).(*types.Const); ok {
			if was, is := describe(old), describe(moved(old).(*types.Const)); was != is {
				log.Fatalf("%s was %s, and is now %s", name, was, is)
			}
		}
	}
}

func describe(constant *types.Const) string {
	typ := types.TypeString(constant.Type(), func(*types.Package) string { return "" })
	return strings.ReplaceAll(typ, publicPrefix, "") + " " + constant.Val().ExactString()
}

// A type assertion asks whether a type satisfies an interface only when the program runs.
func compareAssertions(original *types.Package) {
	var all, interfaces []types.Object
	for _, name := range original.Scope().Names() {
		object, ok := original.Scope().Lookup(name).(*types.TypeName)
		if !ok || isGeneric(object.Type()) {
			continue
		}
		if methods, ok := object.Type().Underlying().(*types.Interface); !ok {
			all = append(all, object)
		} else if methods.IsMethodSet() {
			all, interfaces = append(all, object), append(interfaces, object)
		}
	}
	for _, wanted := range interfaces {
		for _, object := range all {
			if was, is := fit(object, wanted), fit(moved(object), moved(wanted)); was != is {
				log.Fatalf("%s satisfied %s %s, and now does %s", object.Name(), wanted.Name(), was, is)
			}
		}
	}
}

func isGeneric(typ types.Type) bool {
	named, ok := typ.(*types.Named)
	return ok && named.TypeParams() != nil
}

func fit(object, wanted types.Object) string {
	switch {
	case types.AssignableTo(object.Type(), wanted.Type()):
		return "by value"
	case types.AssignableTo(types.NewPointer(object.Type()), wanted.Type()):
		return "by pointer"
	}
	return "in no way"
}

// Encoders see every exported field, so each one that was renamed needs a warning of its own.
func checkFieldWarnings() {
	for _, object := range info.Defs {
		if field, ok := object.(*types.Var); ok && field.IsField() && usersOf(field) != nil {
			at := slices.IndexFunc(warnedFields, func(name string) bool {
				return strings.HasSuffix(name, "."+field.Name())
			})
			if at < 0 {
				log.Fatalf("the field %s becomes public with no warning", key(field.Name(), field.Pos()))
			}
			warnedFields = slices.Delete(warnedFields, at, at+1)
		}
	}
}
