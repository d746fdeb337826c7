// Package gopackage parses and type-checks one Go package, and reports what refers to what.
package gopackage

import (
	"bytes"
	"errors"
	"fmt"
	"go/ast"
	"go/build"
	"go/parser"
	"go/scanner"
	"go/token"
	"go/types"
	"io"
	"strings"
)

type File struct {
	Name     string
	Contents []byte
}

// A Package has passed the type checker. Everything refers to a declaration by its index.
type Package struct {
	Name         string
	Declarations []Declaration
	References   []Reference
	DirectUses   []DirectUse
	Bonds        []Bond
	NameGroups   []NameGroup
	BlankImports []BlankImport
	SkippedFiles []string

	fileSet       *token.FileSet
	checked       *types.Package
	info          *types.Info
	declarationOf map[types.Object]int
}

// Load returns the package that these files make up, or else Go's error messages. It may import
// the standard library if goroot is the folder of a Go installation, and not empty.
func Load(files []File, goroot string) (*Package, []string) {
	p := &Package{fileSet: token.NewFileSet(), declarationOf: map[types.Object]int{}}
	syntax, problems := p.parse(files)
	library := newStandardLibrary(goroot, p.fileSet)
	if len(problems) == 0 {
		problems = p.check(syntax, library)
	}
	// The code is checked as it's written first, so that any messages are about that.
	if len(problems) == 0 && writeOutRepeats(syntax) {
		problems = p.check(syntax, library)
	}
	if len(problems) > 0 {
		return nil, problems
	}
	for _, file := range syntax {
		p.declareAll(file)
		p.findBlankImports(file)
	}
	p.bindMethods()
	p.findReferences()
	p.findDirectUses()
	p.findPrivateNames()
	return p, nil
}

func (p *Package) parse(files []File) (syntax []*ast.File, problems []string) {
	for _, file := range files {
		built, err := isBuilt(file)
		if err != nil {
			problems = append(problems, err.Error())
			continue
		}
		if !built {
			p.SkippedFiles = append(p.SkippedFiles, file.Name)
			continue
		}
		tree, err := parser.ParseFile(p.fileSet, file.Name, file.Contents, parser.SkipObjectResolution)
		var mistakes scanner.ErrorList
		if errors.As(err, &mistakes) {
			for _, mistake := range mistakes {
				problems = append(problems, mistake.Error())
			}
		} else if err != nil {
			problems = append(problems, err.Error())
		}
		syntax = append(syntax, tree)
	}
	if len(syntax) == 0 && len(problems) == 0 {
		problems = append(problems, "there are no Go files to build")
	}
	return syntax, problems
}

// isBuilt says whether `go build` would include the file on this system.
func isBuilt(file File) (bool, error) {
	if strings.HasSuffix(file.Name, "_test.go") {
		return false, nil
	}
	context := build.Default
	context.OpenFile = func(string) (io.ReadCloser, error) {
		return io.NopCloser(bytes.NewReader(file.Contents)), nil
	}
	return context.MatchFile("", file.Name)
}

func (p *Package) check(syntax []*ast.File, importer types.Importer) (problems []string) {
	p.Name = syntax[0].Name.Name
	p.info = &types.Info{
		Types: map[ast.Expr]types.TypeAndValue{},
		Defs:  map[*ast.Ident]types.Object{},
		Uses:  map[*ast.Ident]types.Object{},
	}
	config := types.Config{
		Importer: importer,
		Error:    func(err error) { problems = append(problems, err.Error()) },
	}
	// The checker tells whose a private member is by its package's path, so ours has to be one that
	// can't be imported.
	path := "./" + p.Name
	// The error that Check returns is the first of those that were collected.
	p.checked, _ = config.Check(path, p.fileSet, syntax, p.info)
	return problems
}

// place ignores //line comments, so that it always names a file in the package.
func (p *Package) place(pos token.Pos) string {
	position := p.fileSet.PositionFor(pos, false)
	return fmt.Sprintf("%s:%d", position.Filename, position.Line)
}
