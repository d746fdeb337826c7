// splitter FOLDER < PLAN
//
// Carries out a printed plan in memory, and has Go's type checker judge the new packages. It exports
// only the names that the plan lists, for the packages that it lists, and allows only the imports
// that it lists. Then it checks that the code still means the same. It shares no code with the
// planner.
//
// It may reject a good plan if a file needs the cgo tag, which it skips, or if a struct has two blank
// fields, which it gives the same new name.
package main

import (
	"bufio"
	"fmt"
	"go/ast"
	"go/build"
	"go/importer"
	"go/parser"
	"go/printer"
	"go/token"
	"go/types"
	"log"
	"maps"
	"os"
	"path/filepath"
	"regexp"
	"slices"
	"strings"
)

var (
	fileSet  = token.NewFileSet()
	standard = importer.ForCompiler(fileSet, "source", nil)
	info     = &types.Info{Defs: map[*ast.Ident]types.Object{}, Uses: map[*ast.Ident]types.Object{}}

	// What the plan says. A name is known by its key.
	packages []string
	imports  = map[string][]string{}
	homes    = map[string]string{}
	// The packages that may use each name that's made public, starting with its own.
	users = map[string][]string{}
	// The fields that it warns of, such as Card.number.
	warnedFields []string

	checked = map[string]*types.Package{}
)

func must[T any](value T, err error) T {
	if err != nil {
		log.Fatal(err)
	}
	return value
}

func key(name string, pos token.Pos) string {
	position := fileSet.PositionFor(pos, false)
	return fmt.Sprintf("%s %s:%d", name, filepath.Base(position.Filename), position.Line)
}

func readPlan() {
	entry := regexp.MustCompile(`^  (make public:|\w+) (?:\S+\.)?(\S+) \(([^,)]+).*?(?:, for (.*))?$`)
	var current string
	for lines := bufio.NewScanner(os.Stdin); lines.Scan(); {
		if name, ok := strings.CutPrefix(lines.Text(), "package "); ok {
			current, packages = name, append(packages, name)
		} else if names, ok := strings.CutPrefix(lines.Text(), "  imports "); ok {
			imports[current] = strings.Split(names, ", ")
		} else if _, names, ok := strings.Cut(lines.Text(), "JSON and other encoders: "); ok {
			warnedFields = strings.Split(names, ", ")
		} else if parts := entry.FindStringSubmatch(lines.Text()); parts != nil {
			name := parts[2] + " " + parts[3]
			if parts[1] == "make public:" {
				users[name] = append([]string{current}, strings.Split(parts[4], ", ")...)
			} else if home := homes[name]; home != "" && home != current {
				log.Fatalf("%s is in both %s and %s", name, home, current)
			} else {
				homes[name] = current
			}
		}
	}
}

func homeOf(name string, pos token.Pos) string {
	home := homes[key(name, pos)]
	if home == "" {
		log.Fatalf("%s is in no package", key(name, pos))
	}
	return home
}

// A piece is a function, a method, or the part of a group that goes to one package.
type piece struct {
	home string
	code ast.Decl
}

func cut(declaration ast.Decl) (pieces []piece) {
	group, ok := declaration.(*ast.GenDecl)
	if !ok {
		name := declaration.(*ast.FuncDecl).Name
		return []piece{{homeOf(name.Name, name.Pos()), declaration}}
	}
	specs := map[string][]ast.Spec{}
	for _, spec := range group.Specs {
		var home string
		switch spec := spec.(type) {
		case *ast.TypeSpec:
			home = homeOf(spec.Name.Name, spec.Pos())
		case *ast.ValueSpec:
			home = homeOf(spec.Names[0].Name, spec.Pos())
			for _, name := range spec.Names {
				if homeOf(name.Name, name.Pos()) != home {
					log.Fatalf("%s is parted from the list that declares it", name.Name)
				}
			}
		default:
			continue
		}
		specs[home] = append(specs[home], spec)
	}
	for home, part := range specs {
		pieces = append(pieces, piece{home, &ast.GenDecl{Tok: group.Tok, Lparen: group.Pos(), Specs: part}})
	}
	return pieces
}

// usersOf returns nil if the name isn't made public. It follows an embedded field to the type that
// it's named after.
func usersOf(object types.Object) []string {
	if field, ok := object.(*types.Var); ok && field.Embedded() {
		if typ := field.Pkg().Scope().Lookup(field.Name()); typ != nil {
			return usersOf(typ)
		}
	}
	if object.Pkg() == nil {
		return nil
	}
	return users[key(object.Name(), object.Pos())]
}

const publicPrefix = "Public_"

// rewrite returns a file that holds just this piece, with its names exported and qualified.
func rewrite(p piece, original *types.Package, needed map[string]bool) string {
	header := map[string]bool{}
	isSelected := map[*ast.Ident]bool{}
	for node := range ast.Preorder(p.code) {
		if selector, ok := node.(*ast.SelectorExpr); ok {
			isSelected[selector.Sel] = true
		}
		ident, ok := node.(*ast.Ident)
		if !ok || info.ObjectOf(ident) == nil {
			continue
		}
		used := info.Uses[ident]
		if allowed := usersOf(info.ObjectOf(ident)); allowed != nil {
			if !slices.Contains(allowed, p.home) {
				log.Fatalf("%s uses %s, which the plan doesn't make public for it", p.home, ident.Name)
			}
			ident.Name = publicPrefix + ident.Name
			if used != nil && used.Pkg() == nil { // It's an embedded type such as error.
				header[fmt.Sprintf("import . %q\n", "builtin/"+used.Name())] = true
			}
		}
		if imported, ok := used.(*types.PkgName); ok {
			header[fmt.Sprintf("import %s %q\n", imported.Name(), imported.Imported().Path())] = true
		} else if used != nil && used.Parent() == original.Scope() {
			if home := homeOf(used.Name(), used.Pos()); home != p.home {
				needed[home] = true
				header[fmt.Sprintf("import new_%s %q\n", home, "new/"+home)] = true
				ident.Name = "new_" + home + "." + ident.Name
			}
		} else if used != nil && used.Pkg() != nil && used.Parent() == used.Pkg().Scope() && !isSelected[ident] {
			// Only a dot import lets another package's name stand alone.
			header[fmt.Sprintf("import . %q\n", used.Pkg().Path())] = true
		}
	}
	var text strings.Builder
	text.WriteString("package p\n" + strings.Join(slices.Collect(maps.Keys(header)), ""))
	must(0, printer.Fprint(&text, fileSet, p.code))
	return text.String()
}

type newImporter struct{}

// Import finds only the new packages that have been checked, so a circle is an error.
func (newImporter) Import(path string) (*types.Package, error) {
	if name, ok := strings.CutPrefix(path, "builtin/"); ok {
		return check(path, []string{"package p; type " + publicPrefix + name + " = " + name}), nil
	}
	if known := checked[path]; known != nil {
		return known, nil
	}
	return standard.Import(path)
}

func check(path string, texts []string) *types.Package {
	var files []*ast.File
	for _, text := range texts {
		files = append(files, must(parser.ParseFile(fileSet, path, text, 0)))
	}
	return must((&types.Config{Importer: newImporter{}}).Check(path, fileSet, files, nil))
}

func main() {
	log.SetFlags(0)
	build.Default.CgoEnabled = false
	readPlan()
	var files []*ast.File
	for _, name := range must(build.ImportDir(os.Args[1], 0)).GoFiles {
		files = append(files, must(parser.ParseFile(fileSet, filepath.Join(os.Args[1], name), nil, 0)))
	}
	original := must((&types.Config{Importer: standard}).Check("old", fileSet, files, info))

	pieces := map[string][]piece{}
	for _, file := range files {
		for _, declaration := range file.Decls {
			for _, p := range cut(declaration) {
				pieces[p.home] = append(pieces[p.home], p)
			}
		}
	}
	for _, name := range packages {
		var texts []string
		needed := map[string]bool{}
		for _, p := range pieces[name] {
			texts = append(texts, rewrite(p, original, needed))
		}
		if actual := slices.Sorted(maps.Keys(needed)); !slices.Equal(actual, imports[name]) {
			log.Fatalf("%s imports %v, but the plan says %v", name, actual, imports[name])
		}
		checked["new/"+name] = check("new/"+name, texts)
	}
	compareConstants(original)
	compareAssertions(original)
	checkFieldWarnings()
}
