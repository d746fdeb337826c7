package gopackage

import (
	"go/ast"
	"go/token"
	"go/types"
	"slices"
)

// A PrivateName is an unexported name at the top level, or an unexported field or method.
type PrivateName struct {
	Name        string
	Place       string
	Declaration int
	// The struct fields that would be exported with it.
	Fields []string
}

// A NameGroup holds names that can only be exported together. Mentions lists the declarations that
// declare or use any of them, in order.
type NameGroup struct {
	Names    []PrivateName
	Mentions []int
}

// nameTable numbers the private names in the order of the source.
type nameTable struct {
	*Package
	names    []PrivateName
	mentions [][]int
	// A name is known by where it's declared. The checker makes a member anew for each instance of a
	// generic type, and for each variable in a list such as `var a, b struct{ x int }`.
	numberOf map[token.Pos]int
	// For each name, an earlier one in its group, or else itself.
	twinOf []int
}

func (p *Package) findPrivateNames() {
	table := nameTable{Package: p, numberOf: map[token.Pos]int{}}
	definitions, embeddings := p.findDefinitions()
	for _, defined := range definitions {
		table.add(defined)
	}
	for _, field := range embeddings {
		table.tieToType(field)
	}
	p.inspect(table.addMentions)
	table.joinTwins()
	p.NameGroups = table.groups()
}

// add gives a name the next number.
func (t *nameTable) add(defined definition) {
	name := PrivateName{Name: defined.name, Place: t.place(defined.at), Declaration: defined.declaration}
	if isField(defined.object) {
		name.Fields = []string{defined.name}
	}
	number := len(t.names)
	t.numberOf[defined.object.Pos()] = number
	t.twinOf = append(t.twinOf, number)
	t.names = append(t.names, name)
	t.mentions = append(t.mentions, []int{defined.declaration})
}

// tieToType gives an embedded field its type's number. The field is named after the type, so
// exporting one means exporting the other.
func (t *nameTable) tieToType(field embedding) {
	number := t.numberOf[field.typ.Pos()]
	t.numberOf[field.object.Pos()] = number
	t.names[number].Fields = append(t.names[number].Fields, field.name)
}

func (t *nameTable) addMentions(declaration int, node ast.Node) {
	switch node := node.(type) {
	case *ast.Ident:
		if used := t.info.Uses[node]; used != nil {
			t.mention(used, declaration)
		}
	case *ast.CompositeLit:
		// A literal such as point{1, 2} sets every field without naming any.
		if len(node.Elts) == 0 {
			return
		}
		if _, hasKeys := node.Elts[0].(*ast.KeyValueExpr); hasKeys {
			return
		}
		for _, structure := range structsBehind(t.info.TypeOf(node)) {
			for i := range structure.NumFields() {
				t.mention(structure.Field(i), declaration)
			}
		}
	}
}

func (t *nameTable) mention(object types.Object, declaration int) {
	if number, isPrivate := t.number(object); isPrivate {
		t.mentions[number] = append(t.mentions[number], declaration)
	}
}

func (t *nameTable) number(object types.Object) (number int, isPrivate bool) {
	number, isPrivate = t.numberOf[object.Pos()]
	if !isPrivate && isMember(object) && object.Pkg() == t.checked && !object.Exported() {
		panic("every private member has a number, or its uses would go unlisted: " + object.String())
	}
	return number, isPrivate
}

// groups leaves out the names that only one declaration mentions, as no division can expose them.
func (t *nameTable) groups() []NameGroup {
	groups := make([]NameGroup, len(t.names))
	for number, name := range t.names {
		group := &groups[t.leader(number)]
		group.Names = append(group.Names, name)
		group.Mentions = append(group.Mentions, t.mentions[number]...)
	}
	for i := range groups {
		slices.Sort(groups[i].Mentions)
		groups[i].Mentions = slices.Compact(groups[i].Mentions)
	}
	return slices.DeleteFunc(groups, func(group NameGroup) bool { return len(group.Mentions) < 2 })
}
