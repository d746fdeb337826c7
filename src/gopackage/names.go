package gopackage

import (
	"go/ast"
	"go/token"
	"go/types"
	"slices"
)

// A PrivateName is an unexported name at the top level, or an unexported field or method.
type PrivateName struct {
	Name        string
	Place       string
	Declaration int
	// The struct fields that would be exported with it.
	Fields []string
}

// A NameGroup holds names that can only be exported together. Mentions lists the declarations that
// declare or use any of them, in order.
type NameGroup struct {
	Names    []PrivateName
	Mentions []int
}

// nameTable numbers the private names in the order of the source.
type nameTable struct {
	*Package
	names    []PrivateName
	mentions [][]int
	// A name is known by where it's declared. The checker makes a member anew for each instance of a
	// generic type, and for each variable in a list such as `var a, b struct{ x int }`.
	numberOf map[token.Pos]int
	// For each name, an earlier one in its group, or else itself.
	twinOf []int
}

func (p *Package) findPrivateNames() {
	table := nameTable{Package: p, numberOf: map[token.Pos]int{}}
	table.addNames()
	p.inspect(table.addMentions)
	table.joinTwins()
	p.NameGroups = table.groups()
}

func (t *nameTable) addNames() {
	type embedding struct {
		name       string
		field, typ types.Object
	}
	var embeddings []embedding
	t.inspect(func(declaration int, node ast.Node) {
		ident, ok := node.(*ast.Ident)
		if !ok || ident.IsExported() {
			return
		}
		object, owner := t.info.Defs[ident], t.Declarations[declaration]
		name := owner.Name
		if object != owner.object {
			if !isMember(object) {
				return
			}
			name += "." + ident.Name
			if used := t.info.Uses[ident]; used != nil && used.Parent() == t.checked.Scope() {
				embeddings = append(embeddings, embedding{name, object, used})
				return
			}
		}
		var fields []string
		if variable, ok := object.(*types.Var); ok && variable.IsField() {
			fields = []string{name}
		}
		t.numberOf[object.Pos()] = len(t.names)
		t.twinOf = append(t.twinOf, len(t.names))
		t.names = append(t.names, PrivateName{name, t.place(ident.Pos()), declaration, fields})
		t.mentions = append(t.mentions, []int{declaration})
	})

	// An embedded field is named after its type, so exporting the field means exporting the type.
	for _, embedded := range embeddings {
		if _, isRepeat := t.numberOf[embedded.field.Pos()]; isRepeat {
			continue // It's in a line that writeOutRepeats copied.
		}
		number := t.numberOf[embedded.typ.Pos()]
		t.numberOf[embedded.field.Pos()] = number
		t.names[number].Fields = append(t.names[number].Fields, embedded.name)
	}
}

// isMember says whether an object inside a declaration is a field or an interface's method.
func isMember(object types.Object) bool {
	switch object := object.(type) {
	case *types.Var:
		return object.IsField()
	case *types.Func:
		return true
	}
	return false
}

func (t *nameTable) addMentions(declaration int, node ast.Node) {
	switch node := node.(type) {
	case *ast.Ident:
		if used := t.info.Uses[node]; used != nil {
			t.mention(used, declaration)
		}
	case *ast.CompositeLit:
		// A literal such as point{1, 2} sets every field without naming any.
		if len(node.Elts) == 0 {
			return
		}
		if _, hasKeys := node.Elts[0].(*ast.KeyValueExpr); hasKeys {
			return
		}
		for _, structure := range structsBehind(t.info.TypeOf(node)) {
			for i := range structure.NumFields() {
				t.mention(structure.Field(i), declaration)
			}
		}
	}
}

func (t *nameTable) mention(object types.Object, declaration int) {
	if number, isPrivate := t.number(object); isPrivate {
		t.mentions[number] = append(t.mentions[number], declaration)
	}
}

func (t *nameTable) number(object types.Object) (number int, isPrivate bool) {
	number, isPrivate = t.numberOf[object.Pos()]
	if !isPrivate && isMember(object) && object.Pkg() == t.checked && !object.Exported() {
		panic("every private member has a number, or its uses would go unlisted: " + object.String())
	}
	return number, isPrivate
}

// structsBehind returns the structs that a value of this type may be, or may point to.
func structsBehind(typ types.Type) []*types.Struct {
	terms := termsOf(typ)
	for _, term := range terms {
		if pointer, ok := term.(*types.Pointer); ok {
			terms = append(terms, termsOf(pointer.Elem())...)
		}
	}
	return structsAmong(terms)
}

// termsOf returns the underlying type, or each one that a type parameter or a constraint allows.
func termsOf(typ types.Type) (terms []types.Type) {
	seen := map[types.Type]bool{} // Constraints may embed the same one by many routes.
	var visit func(types.Type)
	visit = func(typ types.Type) {
		if seen[typ] {
			return
		}
		seen[typ] = true
		switch typ := typ.Underlying().(type) {
		case *types.Interface:
			for i := range typ.NumEmbeddeds() {
				visit(typ.EmbeddedType(i))
			}
		case *types.Union:
			for i := range typ.Len() {
				visit(typ.Term(i).Type())
			}
		default:
			terms = append(terms, typ)
		}
	}
	visit(typ)
	return terms
}

func structsAmong(terms []types.Type) (structs []*types.Struct) {
	for _, term := range terms {
		if structure, ok := term.(*types.Struct); ok {
			structs = append(structs, structure)
		}
	}
	return structs
}

// groups leaves out the names that only one declaration mentions, as no division can expose them.
func (t *nameTable) groups() []NameGroup {
	groups := make([]NameGroup, len(t.names))
	for number, name := range t.names {
		group := &groups[t.leader(number)]
		group.Names = append(group.Names, name)
		group.Mentions = append(group.Mentions, t.mentions[number]...)
	}
	for i := range groups {
		slices.Sort(groups[i].Mentions)
		groups[i].Mentions = slices.Compact(groups[i].Mentions)
	}
	return slices.DeleteFunc(groups, func(group NameGroup) bool { return len(group.Mentions) < 2 })
}
