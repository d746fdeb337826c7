// drawer SEED COUNT
//
// Draws Go packages, each in a new folder with a.go and a file of pins. It fills in templates at
// random, and keeps each line that Go's type checker accepts. So it doesn't need to know what a line
// depends on, and shares none of the planner's beliefs about that.
package main

import (
	"errors"
	"fmt"
	"go/ast"
	"go/parser"
	"go/token"
	"go/types"
	"log"
	"math/rand"
	"os"
	"regexp"
	"slices"
	"strconv"
	"strings"
)

// drawing.fill fills in the words in capitals. NEW is a fresh name, and NAME one that's declared.
// UNNAMED is a type that's written out with its members.
var typeTemplates = []string{
	"type NEW int",
	"type NEW struct{ FIELD int }",
	"type NEW struct{ FIELD int }",
	"type NEW struct{ FIELD int `tag` }",
	"type NEW struct{ FIELD, z int }",
	"type NEW struct{ FIELD, z int }",
	"type NEW struct{ FIELD TYPE }",
	"type NEW struct{ FIELD int; Z TYPE }",
	"type NEW struct{ TYPE }",
	"type NEW struct{ *TYPE; MEMBER int }",
	"type NEW struct{ TYPE; TYPE }",
	"type NEW struct{ error }",
	"type NEW interface{ METHOD() }",
	"type NEW interface{ METHOD(); Z() }",
	"type NEW interface{ METHOD(); METHOD() }",
	"type NEW interface{ METHOD() TYPE }",
	"type NEW interface{ TYPE; TYPE }",
	"type NEW interface{ TYPE; METHOD() }",
	"type NEW interface{ TYPE | TYPE }",
	"type NEW TYPE",
	"type NEW = TYPE",
	"type NEW = *TYPE",
	"type NEW = struct{ FIELD int }",
	"type NEW []*TYPE",
	"type NEW[E any] struct{ FIELD E }",
	"type NEW[E any] interface{ METHOD() E }",
	"func (NAME) METHOD() {}",
	"func (*NAME) METHOD() {}",
	"func (NAME) METHOD() (r TYPE) { return }",
	"func (NAME) Z() {}",
	"func (NAME[E]) METHOD() (e E) { return }",
	"type NEW struct{ Y, Z UNNAMED }",
	"var NEW, NEW UNNAMED",
	"var NEW, NEW, NEW UNNAMED",
	"var NEW, NEW []UNNAMED",
	"var NEW, NEW func() UNNAMED",
	"func NEW() UNNAMED { panic(0) }",
}

var useTemplates = []string{
	"var NEW TYPE",
	"var NEW TYPE = VALUE",
	"var NEW TYPE = new(TYPE)",
	"var NEW, NEW = VALUE, VALUE",
	"var NEW = TYPE(VALUE)",
	"var NEW = (*TYPE)(new(TYPE))",
	"var NEW = VALUE.MEMBER",
	"var NEW = VALUE.NAME",
	"var NEW = VALUE.Y.MEMBER",
	"var NEW = NAME.MEMBER",
	"var NEW = NAME[0].MEMBER",
	"var NEW = NAME().MEMBER",
	"var NEW = (*TYPE).METHOD",
	"var NEW = TYPE{1}",
	"var NEW = TYPE{1, 2}",
	"var NEW = TYPE{VALUE}",
	"var NEW = TYPE{{1}}",
	"var NEW = TYPE{FIELD: 1}",
	"var NEW = TYPE{NAME: nil}",
	"var NEW = VALUE == VALUE",
	"var NEW = VALUE.(TYPE)",
	"var NEW = NAME(VALUE)",
	"var NEW = NAME[TYPE]",
	"var NEW struct{ FIELD int } = VALUE",
	"var NEW struct{ FIELD, z int } = VALUE",
	"var NEW interface{ METHOD() } = VALUE",
	"const (NEW TYPE = iota; NEW; NEW; NEW)",
	"const (NEW = NAME; NEW = iota)",
	"const (NEW = 1; NEW = 2; NEW)",
	"func NEW(TYPE) (r TYPE) { return }",
	"func NEW(v TYPE) { for range v.FIELD {} }",
	"func NEW(v TYPE) { switch v.(type) { case TYPE: } }",
	"func NEW() { type local struct{ FIELD int }; _ = local(VALUE) }",
	"func NEW() { type local struct{ TYPE; TYPE }; var _ TYPE = local{} }",
	"func NEW[E any](struct{ FIELD E }) (e E) { return }",
	"func NEW[T TYPE](t T) T { t.METHOD(); return t }",
	"func NEW[T TYPE]() T { return T{1} }",
	"func NEW[T TYPE | TYPE]() T { return T{} }",
	"func NEW[T TYPE | TYPE](t T) TYPE { return TYPE(t) }",
	"func NEW[T interface{ TYPE; TYPE }]() T { return T{} }",
	"func NEW[T ~struct{ FIELD int }](t T) T { return t }",
	"func init() { NAME = VALUE }",
}

var hole = regexp.MustCompile(`NEW|UNNAMED|NAME|TYPE|VALUE|FIELD|METHOD|MEMBER`)

// The templates that have ever been accepted.
var used = map[string]bool{}

type drawing struct {
	*rand.Rand
	lines []string
	scope *types.Scope
	count int // This counts the fresh names.
}

func (d *drawing) oneOf(choices ...string) string { return choices[d.Intn(len(choices))] }

// Members have few names, so that they often match.
func (d *drawing) fill(word string) string {
	switch word {
	case "NEW":
		d.count++
		return d.oneOf("d", "D") + strconv.Itoa(d.count)
	case "NAME":
		return d.oneOf(d.scope.Names()...)
	case "TYPE":
		name := d.fill("NAME")
		if named, ok := d.scope.Lookup(name).Type().(*types.Named); ok && named.TypeParams() != nil {
			return name + "[int]"
		}
		return name
	case "UNNAMED":
		return d.oneOf("struct{ "+d.fill("FIELD")+" int }", "interface{ "+d.fill("METHOD")+"() }")
	case "VALUE":
		return d.oneOf(d.fill("NAME"), "(*new("+d.fill("TYPE")+"))")
	case "FIELD":
		return d.oneOf("x", "x", "x", "y", "X")
	case "METHOD":
		return d.oneOf("m", "m", "m", "n", "M")
	}
	return d.fill(d.oneOf("FIELD", "METHOD"))
}

func source(lines []string) string { return "package drawn\n" + strings.Join(lines, "\n") + "\n" }

// add tries a template several times, or those that seldom fit would hardly ever be used.
func (d *drawing) add(template string) {
	for range 25 {
		lines := append(slices.Clip(d.lines), hole.ReplaceAllStringFunc(template, d.fill))
		fileSet := token.NewFileSet()
		file, err := parser.ParseFile(fileSet, "a.go", source(lines), parser.SkipObjectResolution)
		if err != nil {
			log.Fatal(err)
		}
		if checked, err := new(types.Config).Check("drawn", fileSet, []*ast.File{file}, nil); err == nil {
			d.lines, d.scope = lines, checked.Scope()
			used[template] = true
			return
		}
	}
}

func (d *drawing) lineOf(name string) int {
	return strings.Count(source(d.lines)[:d.scope.Lookup(name).Pos()], "\n")
}

// pins cuts the source into runs of lines, and pins many of the names in each run to one package.
// A line seldom depends on a later one, so most of these can be honored.
func (d *drawing) pins() (pins []string) {
	names := d.scope.Names()
	slices.SortFunc(names, func(a, b string) int { return int(d.scope.Lookup(a).Pos() - d.scope.Lookup(b).Pos()) })
	layer := 0
	for i, name := range names {
		odds := 3
		if i > 0 && d.lineOf(name) == d.lineOf(names[i-1]) {
			odds = 7 // The names on one line are mostly bound, so a cut there is refused.
		}
		if i == len(names)-1 || i > 0 && d.Intn(odds) == 0 {
			layer++
		}
		if i == 0 || i == len(names)-1 || d.Intn(4) > 0 {
			pins = append(pins, fmt.Sprintf("p%d=%s", layer, name))
		}
	}
	return pins
}

func draw(seed int) {
	d := &drawing{Rand: rand.New(rand.NewSource(int64(seed)))}
	d.add("type NEW struct{ x int }")
	d.add("type NEW interface{ m() }")
	for range 4 + d.Intn(12) {
		d.add(d.oneOf(typeTemplates...))
	}
	for range 2 + d.Intn(10) {
		d.add(d.oneOf(useTemplates...))
	}
	folder := fmt.Sprintf("drawn%d", seed)
	err := errors.Join(
		os.Mkdir(folder, 0o755),
		os.WriteFile(folder+"/a.go", []byte(source(d.lines)), 0o644),
		os.WriteFile(folder+"/pins", []byte(strings.Join(d.pins(), " ")+"\n"), 0o644),
	)
	if err != nil {
		log.Fatal(err)
	}
}

func main() {
	first, _ := strconv.Atoi(os.Args[1])
	count, _ := strconv.Atoi(os.Args[2])
	for seed := first; seed < first+count; seed++ {
		draw(seed)
	}
	for _, template := range slices.Concat(typeTemplates, useTemplates) {
		if !used[template] {
			log.Fatalf("no package has this line, so draw more or mend it: %s", template)
		}
	}
}
