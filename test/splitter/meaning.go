package main

// Code can compile after a split and still do something else. These checks look for that.

import (
	"go/types"
	"log"
	"strings"
)

// moved returns what a top-level name of the old package has become.
func moved(old types.Object) types.Object {
	name := old.Name()
	if usersOf(old) != nil {
		name = publicPrefix + name
	}
	return checked["new/"+homeOf(old.Name(), old.Pos())].Scope().Lookup(name)
}

// A constant takes its value from its place in a group, if it uses iota or repeats a line.
func compareConstants(original *types.Package) {
	for _, name := range original.Scope().Names() {
		if old, ok := original.Scope().Lookup(name).(*types.Const); ok {
			if was, is := describe(old), describe(moved(old).(*types.Const)); was != is {
				log.Fatalf("%s was %s, and is now %s", name, was, is)
			}
		}
	}
}

func describe(constant *types.Const) string {
	typ := types.TypeString(constant.Type(), func(*types.Package) string { return "" })
	return strings.ReplaceAll(typ, publicPrefix, "") + " " + constant.Val().ExactString()
}
