#!/bin/sh
# Carries out plans for real packages, and has Go's type checker judge the results.
set -eu
project=$(cd "$(dirname "$0")/.." && pwd)
export GOCACHE="$PWD/cache"
go build -C "$project" -buildvcs=false -o "$PWD/splitter" ./test/splitter
goroot=$(go env GOROOT)

carry_out() {
  "$PROGRAM" --goroot "$goroot" "$@" > plan
  ./splitter "$1" < plan
}

# The last plan has to stop compiling if any one of its names stays private.
expect_each_name_is_needed() {
  grep 'make public' plan > names
  while IFS= read -r name; do
    if grep -vxF "$name" plan | ./splitter "$1" 2> /dev/null; then
      echo "this wasn't needed: $name"
      exit 1
    fi
  done < names
}

carry_out "$project/example" billing=Invoice customers=Customer web=Checkout
expect_each_name_is_needed "$project/example"

# Each line of this package hides a use of a private name.
mkdir hidden
cat > hidden/a.go <<'GO'
package hidden
type Sealed interface{ seal() }
type Point struct{ x int }
type Meters struct{ length int }
type Box[T any] struct{ item T }
type base struct{}
type Derived struct{ base }
func Size() (s struct{ width int }) { return }
GO
cat > hidden/b.go <<'GO'
package hidden
type Stamp int
func (Stamp) seal() {}
type Feet struct{ length int }
func Use() []any {
	var s struct{ width int } = Size()
	return []any{s, Sealed(Stamp(0)), Point{1}, Feet(Meters{}), Box[int]{}.item, Derived{}.base}
}
GO
carry_out hidden low=Sealed,Point,Meters,Box,Derived,Size high=Use,Stamp,Feet
expect_each_name_is_needed hidden

carry_out "$goroot/src/net/http" client=Client,Transport server=Server,ServeMux header=Header,Cookie
carry_out "$goroot/src/text/template/parse" lexer=lexer tree=Tree
