package gopackage

// Go treats unexported members of different packages as different, even if they're spelled alike.
// So where the code relies on two of them matching, they're twins: either they stay in one package,
// or both are exported. A match can also happen at run time, in a type assertion, so any types that
// could match are taken to.

import (
	"go/ast"
	"go/types"
	"slices"
)

// A shape is a type that the source writes out.
type shape struct {
	types.Type
	// Whether it's in a generic declaration. What it matches then depends on the type arguments, so
	// it's compared by its members' names alone.
	generic bool
}

// key is the same for shapes that are alike, and seldom for others.
func (s shape) key() string {
	key := memberNames(s.Type)
	if !s.generic {
		for _, member := range ownMembers(s.Type) {
			key += ":" + coreName(member.Type())
		}
	}
	return key
}

// coreName returns "T" for T, *T, []T and so on, however they're spelled, and otherwise nothing.
func coreName(typ types.Type) string {
	switch typ := types.Unalias(typ).(type) {
	case *types.Named:
		return typ.Obj().Name()
	case interface{ Elem() types.Type }:
		return coreName(typ.Elem())
	}
	return ""
}

// worthMatching returns the shapes that have a private member, but only one of those that are alike.
// A large package repeats some by the thousand, and the one that's kept matches all that they would.
func worthMatching(shapes []shape) (kept []shape) {
	withKey := map[string][]shape{}
	for _, next := range shapes {
		if !slices.ContainsFunc(ownMembers(next.Type), isUnexported) {
			continue
		}
		key := next.key()
		isAlike := func(other shape) bool { return next.generic || types.Identical(other.Type, next.Type) }
		if !slices.ContainsFunc(withKey[key], isAlike) {
			withKey[key] = append(withKey[key], next)
			kept = append(kept, next)
		}
	}
	return kept
}

func isUnexported(object types.Object) bool { return !object.Exported() }

func (t *nameTable) joinTwins() {
	var interfaces, implementers, structs, unnamedStructs []shape
	isNamed := map[ast.Expr]bool{}
	t.inspect(func(declaration int, node ast.Node) {
		generic := isGeneric(t.Declarations[declaration].object)
		switch node := node.(type) {
		case *ast.TypeSpec:
			if !node.Assign.IsValid() {
				isNamed[ast.Unparen(node.Type)] = true
				implementers = append(implementers, shape{t.info.Defs[node.Name].Type(), generic})
			}
		case *ast.InterfaceType:
			written := shape{t.info.TypeOf(node), generic}
			interfaces = append(interfaces, written)
			implementers = append(implementers, written)
		case *ast.StructType:
			written := shape{t.info.TypeOf(node), generic}
			structs = append(structs, written)
			if !isNamed[node] {
				unnamedStructs = append(unnamedStructs, written)
				implementers = append(implementers, written)
			}
		case *ast.CallExpr:
			if t.info.Types[node.Fun].IsType() {
				t.joinConverted(t.info.TypeOf(node.Args[0]), t.info.TypeOf(node.Fun))
			}
		case *ast.BinaryExpr:
			if union, ok := t.info.TypeOf(node).(*types.Union); ok {
				t.joinAlternatives(union, generic)
			}
		}
	})
	t.joinImplementations(worthMatching(interfaces), implementers)
	t.joinAssignable(worthMatching(unnamedStructs), structs)
}

func isGeneric(object types.Object) bool {
	if function, ok := object.(*types.Func); ok {
		return function.Signature().TypeParams().Len()+function.Signature().RecvTypeParams().Len() > 0
	}
	_, isType := object.(*types.TypeName)
	typ, ok := object.Type().(interface{ TypeParams() *types.TypeParamList })
	return isType && ok && typ.TypeParams().Len() > 0
}

// An implementer is a type that may satisfy an interface.
type implementer struct {
	shape
	members map[string][]types.Object
}

// joinImplementations joins each private method of an interface to the methods that satisfy it.
func (t *nameTable) joinImplementations(interfaces, implementers []shape) {
	withMember := map[string][]implementer{}
	for _, candidate := range implementers {
		members := membersOf(candidate.Type)
		if !types.IsInterface(candidate.Type) {
			candidate.Type = types.NewPointer(candidate.Type)
		}
		for id := range members {
			withMember[id] = append(withMember[id], implementer{candidate, members})
		}
	}
	for _, wanted := range interfaces {
		// An implementer has every method, so the rarest one leaves the fewest to try.
		rarest := slices.MinFunc(ownMembers(wanted.Type), func(a, b types.Object) int {
			return len(withMember[a.Id()]) - len(withMember[b.Id()])
		})
		for _, candidate := range withMember[rarest.Id()] {
			t.joinIfImplements(candidate, wanted.Type.(*types.Interface), wanted.generic || candidate.generic)
		}
	}
}

// A type may fall short only because an embedded method is hidden by a private member of the same
// name. Then those two are joined instead. Parting them would uncover the method, and a type
// assertion that used to fail would succeed.
func (t *nameTable) joinIfImplements(candidate implementer, wanted *types.Interface, generic bool) {
	var matching, hiding [][]types.Object
	for i := range wanted.NumMethods() {
		method := wanted.Method(i)
		fits := func(member types.Object) bool {
			_, isMethod := member.(*types.Func)
			return isMethod && (generic || types.Identical(member.Type(), method.Type()))
		}
		namesakes := candidate.members[method.Id()]
		found, _, _ := types.LookupFieldOrMethod(candidate.Type, false, method.Pkg(), method.Name())
		if fits(found) {
			matching = append(matching, []types.Object{found, method})
		} else if !method.Exported() && slices.ContainsFunc(namesakes, fits) {
			hiding = append(hiding, namesakes)
		} else {
			return
		}
	}
	groups := matching
	if len(hiding) > 0 {
		groups = hiding
	}
	for _, group := range groups {
		for _, member := range group[1:] {
			t.join(group[0], member)
		}
	}
}

// joinAssignable joins each struct that has no name to every struct that's written the same way.
// Two named ones only meet in a conversion or a union.
func (t *nameTable) joinAssignable(unnamedStructs, structs []shape) {
	withFields, withKey := map[string][]shape{}, map[string][]shape{}
	for _, structure := range structs {
		fields, key := memberNames(structure.Type), structure.key()
		withFields[fields] = append(withFields[fields], structure)
		withKey[key] = append(withKey[key], structure)
	}
	for _, unnamed := range unnamedStructs {
		candidates := withFields[memberNames(unnamed.Type)]
		if !unnamed.generic {
			candidates = slices.Concat(withKey[unnamed.key()], withKey[shape{unnamed.Type, true}.key()])
		}
		for _, other := range candidates {
			if unnamed.generic || other.generic || types.IdenticalIgnoreTags(unnamed.Type, other.Type) {
				t.joinFields(unnamed.Type.(*types.Struct), other.Type.(*types.Struct))
			}
		}
	}
}

func (t *nameTable) joinConverted(from, to types.Type) {
	for _, source := range structsBehind(from) {
		for _, target := range structsBehind(to) {
			if memberNames(source) == memberNames(target) {
				t.joinFields(source, target)
			}
		}
	}
}

// joinAlternatives joins the structs of a constraint such as A | B that are written the same way. A
// literal of the type parameter needs them to match, and so may the inference of another.
func (t *nameTable) joinAlternatives(union *types.Union, generic bool) {
	structs := structsAmong(termsOf(union))
	for i, a := range structs {
		for _, b := range structs[:i] {
			if types.Identical(a, b) || generic && memberNames(a) == memberNames(b) {
				t.joinFields(a, b)
			}
		}
	}
}

func (t *nameTable) joinFields(a, b *types.Struct) {
	for i := range a.NumFields() {
		t.join(a.Field(i), b.Field(i))
	}
}

func (t *nameTable) join(a, b types.Object) {
	first, isFirstPrivate := t.number(a)
	second, isSecondPrivate := t.number(b)
	if isFirstPrivate && isSecondPrivate {
		first, second = t.leader(first), t.leader(second)
		t.twinOf[max(first, second)] = min(first, second)
	}
}

// leader returns the earliest name of a group.
func (t *nameTable) leader(number int) int {
	for t.twinOf[number] != number {
		t.twinOf[number] = t.twinOf[t.twinOf[number]]
		number = t.twinOf[number]
	}
	return number
}
