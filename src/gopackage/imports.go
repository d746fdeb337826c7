package gopackage

import (
	"errors"
	"go/ast"
	"go/build"
	"go/parser"
	"go/token"
	"go/types"
	"io/fs"
	"os"
	"path/filepath"
)

// A BlankImport is a package that's imported only for its effects.
type BlankImport struct {
	Path, Place string
}

func (p *Package) findBlankImports(file *ast.File) {
	for _, spec := range file.Imports {
		if spec.Name != nil && spec.Name.Name == "_" {
			path := p.info.PkgNameOf(spec).Imported().Path()
			p.BlankImports = append(p.BlankImports, BlankImport{path, p.place(spec.Pos())})
		}
	}
}

// standardLibrary type-checks packages from the source in a Go installation. go/importer would do
// that only for the installation that built this program, and may run the go command.
//
// An import can't just be stubbed out: the checker would lose the type of `slices.Max(xs).field`,
// and with it a use of the field.
type standardLibrary struct {
	goroot  string // It's empty if the user gave none.
	fileSet *token.FileSet
	// A package that's still being checked is here as nil.
	packages map[string]*types.Package
}

func newStandardLibrary(goroot string, fileSet *token.FileSet) *standardLibrary {
	return &standardLibrary{goroot, fileSet, map[string]*types.Package{"unsafe": types.Unsafe}}
}

func (s *standardLibrary) Import(path string) (*types.Package, error) {
	if known, ok := s.packages[path]; ok {
		if known == nil {
			return nil, errors.New("it imports itself")
		}
		return known, nil
	}
	folder, err := s.folderOf(path)
	if err != nil {
		return nil, err
	}
	s.packages[path] = nil
	imported, err := s.check(path, folder)
	if err != nil {
		delete(s.packages, path)
		return nil, err
	}
	s.packages[path] = imported
	return imported, nil
}

func (s *standardLibrary) folderOf(path string) (string, error) {
	if s.goroot == "" {
		return "", errors.New(`to use the standard library, pass --goroot "$(go env GOROOT)"`)
	}
	if fs.ValidPath(path) {
		for _, root := range []string{"src", "src/vendor"} {
			folder := filepath.Join(s.goroot, root, path)
			if _, err := os.Stat(folder); !errors.Is(err, fs.ErrNotExist) {
				return folder, err
			}
		}
	}
	return "", errors.New("it isn't in the standard library, and the package has to be self-contained")
}

func (s *standardLibrary) check(path, folder string) (*types.Package, error) {
	context := build.Default
	context.CgoEnabled = false
	listing, err := context.ImportDir(folder, 0)
	if err != nil {
		return nil, err
	}
	var syntax []*ast.File
	for _, name := range listing.GoFiles {
		tree, err := parser.ParseFile(s.fileSet, filepath.Join(folder, name), nil, parser.SkipObjectResolution)
		if err != nil {
			return nil, err
		}
		syntax = append(syntax, tree)
	}
	config := types.Config{Importer: s, IgnoreFuncBodies: true}
	return config.Check(path, s.fileSet, syntax, nil)
}
