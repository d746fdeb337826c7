#!/bin/sh
# Carries out plans for real packages, and has Go's type checker judge the results. It also forges
# some bad plans, to show that the splitter would notice.
. "$(dirname "$0")/helpers.sh"
build splitter
goroot=$(go env GOROOT)

carry_out() {
  "$PROGRAM" --goroot "$goroot" "$@" > plan
  ./splitter "$1" < plan
}

# The last plan has to stop compiling if any one of its names stays private.
expect_each_name_is_needed() {
  grep 'make public' plan > names
  while IFS= read -r name; do
    if grep -vxF "$name" plan | ./splitter "$1" 2> /dev/null; then
      fail "this wasn't needed: $name"
    fi
  done < names
}

# The splitter has to reject the last plan, for this reason, once a sed script has damaged it.
expect_rejected() {
  folder=$1 damage=$2 reason=$3
  if sed "$damage" plan | ./splitter "$folder" 2> complaint || ! grep -qF "$reason" complaint; then
    fail "after $damage, expected \"$reason\" but got \"$(cat complaint)\""
  fi
}

# Prints a sed script that moves the lines that match into package high, which has to come later.
raise() {
  printf '/%s/{H;d;}\n/^package high$/G\n' "$1"
}

carry_out "$project/example" billing=Invoice customers=Customer web=Checkout
expect_each_name_is_needed "$project/example"
expect_rejected "$project/example" 's/for web/for billing/' "web uses blocked"
expect_rejected "$project/example" '/^Once public/d' "blocked customers.go:5 becomes public with no"
expect_rejected "$project/example" '/func tax/d' "tax billing.go:15 is in no package"
expect_rejected "$project/example" '/func tax/h; /func page/G' "is in both billing and web"

# Most of these would still compile if they were parted, but would mean something else.
mkdir ordered
cat > ordered/a.go <<'GO'
package ordered
const (A = iota; B = iota)
const (C = 1; D = 2; E)
const (F int8 = 1; G uint8 = 1; H)
var I, J int
var Top = []any{B, D, G, J}
GO
carry_out ordered low=A,C,E,F,H,I high=Top
expect_rejected ordered "$(raise 'const B')" "B was untyped int 1, and is now untyped int 0"
expect_rejected ordered "$(raise 'const D')" "E was untyped int 2, and is now untyped int 1"
expect_rejected ordered "$(raise 'const G')" "H was uint8 1, and is now int8 1"
expect_rejected ordered "$(raise 'var J')" "J is parted from the list"

# Each line of this package hides a use of a private name.
mkdir hidden
cat > hidden/a.go <<'GO'
package hidden
type Sealed interface{ seal() }
type Point struct{ x int }
type Meters struct{ length int }
type Box[T any] struct{ item T }
type base struct{}
type Derived struct{ base }
func Size() (s struct{ width int }) { return }
GO
cat > hidden/b.go <<'GO'
package hidden
type Stamp int
func (Stamp) seal() {}
type Feet struct{ length int }
func Use() []any {
	var s struct{ width int } = Size()
	return []any{s, Sealed(Stamp(0)), Point{1}, Feet(Meters{}), Box[int]{}.item, Derived{}.base}
}
GO
carry_out hidden low=Sealed,Point,Meters,Box,Derived,Size high=Use,Stamp,Feet
expect_each_name_is_needed hidden

# This compiles whichever names are public, but its type assertions would change their answers.
mkdir asserted
cat > asserted/a.go <<'GO'
package asserted
type Sealed interface{ seal() }
type Stamp int
func (Stamp) seal() {}
type Opener interface{ open() }
type Door int
func (Door) open() {}
type Wall struct{ Door; open bool }
GO
carry_out asserted low=Sealed,Opener,Door high=Stamp,Wall
expect_rejected asserted '/public: .*seal/d' "Stamp satisfied Sealed by value, and now does in no way"
expect_rejected asserted '/public: .*open/d' "Wall satisfied Opener in no way, and now does by value"

mkdir dotted
cat > dotted/a.go <<'GO'
package dotted
import . "strings"
type Page struct{ Builder; title string }
var reader = NewReader(ToUpper("a"))
func Show(p *Page) { p.WriteString(Repeat(p.title, reader.Len())) }
GO
carry_out dotted low=Page,reader high=Show
expect_each_name_is_needed dotted

# Like the last one, go/types has a dot import.
carry_out "$goroot/src/go/types" checker=Checker version=goVersion printing=ExprString
carry_out "$goroot/src/net/http" client=Client,Transport server=Server,ServeMux header=Header,Cookie
carry_out "$goroot/src/text/template/parse" lexer=lexer tree=Tree

# The splitter allows only the imports that are listed, so this package compiles by itself.
carry_out "$goroot/src/net/http" client=Client server=Server header=Header,Cookie --share header
test "$(head -n 1 plan)" = 'package header'
test "$(sed '/^$/q' plan | grep -c '^  imports ')" = 0
