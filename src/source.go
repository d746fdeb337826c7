// The Go side of source.stet. stet adds its types and a main function to this package.
package main

import (
	"go/token"
	"strings"

	"untangle/src/gopackage"
)

func Read(files []File) (Source, error) {
	return ReadWithLibrary(files, "")
}

func ReadWithLibrary(files []File, goroot string) (Source, error) {
	p, problems := gopackage.Load(mapped(files, func(file File) gopackage.File {
		return gopackage.File(file)
	}), goroot)
	if p == nil {
		// A message may quote bytes from the source, and only UTF-8 can be passed back.
		return Source{}, Invalid{Messages: mapped(problems, func(problem string) string {
			return strings.ToValidUTF8(problem, "\uFFFD")
		})}
	}
	return Source{
		PackageName: p.Name,
		Declarations: mapped(p.Declarations, func(d gopackage.Declaration) Declaration {
			return Declaration{
				Name: d.Name, Kind: Kind(d.Kind), File: d.File, Place: d.Place, IsStartup: d.IsStartup,
			}
		}),
		References: mapped(p.References, func(r gopackage.Reference) Reference {
			return Reference(r)
		}),
		DirectUses: mapped(p.DirectUses, func(u gopackage.DirectUse) DirectUse {
			return DirectUse(u)
		}),
		Bonds: mapped(p.Bonds, func(b gopackage.Bond) Bond {
			return Bond{First: b.First, Second: b.Second, Kind: BondKind(b.Kind)}
		}),
		NameGroups: mapped(p.NameGroups, func(g gopackage.NameGroup) NameGroup {
			names := mapped(g.Names, func(n gopackage.PrivateName) PrivateName { return PrivateName(n) })
			return NameGroup{Names: names, Mentions: g.Mentions}
		}),
		BlankImports: mapped(p.BlankImports, func(i gopackage.BlankImport) BlankImport {
			return BlankImport(i)
		}),
		SkippedFiles: p.SkippedFiles,
	}, nil
}

func IsPackageName(name string) bool {
	return token.IsIdentifier(name) && name != "_"
}

func mapped[From, To any](items []From, convert func(From) To) []To {
	converted := make([]To, len(items))
	for i, item := range items {
		converted[i] = convert(item)
	}
	return converted
}
