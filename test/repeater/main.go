// repeater SEED DECLARATIONS FILE
//
// Draws a few lines of Go, and repeats them to make a large package. A copy may use its neighbors, or
// a name that many others use, which makes the long chains and busy hubs that a search can be slow on.
// It writes the package to the file, and prints some pins.
package main

import (
	"fmt"
	"log"
	"math/rand"
	"os"
	"strconv"
	"strings"
)

type drawing struct {
	*rand.Rand
	copies, packages int
	code             strings.Builder
	pins             []string
}

// A term is part of a line's value, and depends on the number of the copy.
type term func(number int) string

func oneOf[T any](d *drawing, choices ...T) T { return choices[d.Intn(len(choices))] }

func (d *drawing) pin(name string, to int) { d.pins = append(d.pins, fmt.Sprintf("p%d=%s", to, name)) }

// Each package has a private hub, which a higher one may use too.
func (d *drawing) writeHubs() {
	for p := range d.packages {
		fmt.Fprintf(&d.code, "var hub%d int\nvar P%[1]d = hub%[1]d + hub%d\n", p, d.Intn(p+1))
		d.pin(fmt.Sprint("P", p), p)
		if d.Intn(3) > 0 {
			d.pin(fmt.Sprint("hub", p), p)
		}
	}
}

// The two halves of the copies may be drawn to different packages.
func (d *drawing) hubTerm() term {
	hubs := []int{d.Intn(d.packages), d.Intn(d.packages)}
	return func(number int) string { return fmt.Sprint("hub", hubs[2*(number-1)/d.copies]) }
}

func (d *drawing) variableTerm(name string) term {
	at := func(number int) string { return fmt.Sprint(name, number) }
	if d.Intn(3) > 0 {
		return func(number int) string { return at(number-1) + " + " + at(number) }
	}
	return oneOf(d, at,
		func(number int) string { return at(number / 2) },
		func(number int) string { return at(d.copies - number) },
		func(int) string { return at(d.copies) },
	)
}

// writeCopies repeats a line that uses these terms, and perhaps a hub and some earlier variables.
func (d *drawing) writeCopies(format string, earlier []string, terms ...term) {
	if d.Intn(2) == 0 {
		terms = append(terms, d.hubTerm())
	}
	for range min(len(earlier), 1+d.Intn(2)) {
		terms = append(terms, d.variableTerm(oneOf(d, earlier...)))
	}
	for number := 1; number <= d.copies; number++ {
		value := "0"
		for _, term := range terms {
			value += " + " + term(number)
		}
		fmt.Fprintf(&d.code, format+"\n", number, value)
	}
}

// writeVariables numbers a variable from 0. It may pin either end, or one more that uses them all.
func (d *drawing) writeVariables(name string, earlier []string) {
	previous := func(number int) string { return fmt.Sprint(name, number-1) }
	d.writeCopies("var "+name+"%d int = %s", earlier, oneOf(d, nil, nil, []term{previous})...)
	fmt.Fprintf(&d.code, "var %s0 int\n", name)
	switch d.Intn(6) {
	case 0, 1, 2, 3:
		d.pin(fmt.Sprint(name, oneOf(d, 0, d.copies)), d.Intn(d.packages))
	case 4:
		fmt.Fprintf(&d.code, "var All%s = []int{", name)
		for number := range d.copies {
			fmt.Fprintf(&d.code, "%s%d,", name, number)
		}
		d.code.WriteString("}\n")
		d.pin("All"+name, d.Intn(d.packages))
	}
}

func main() {
	seed, _ := strconv.Atoi(os.Args[1])
	declarations, _ := strconv.Atoi(os.Args[2])
	d := &drawing{Rand: rand.New(rand.NewSource(int64(seed)))}
	variables, inits := 1+d.Intn(3), d.Intn(2)
	d.copies, d.packages = declarations/(variables+inits), 2+d.Intn(2)

	d.code.WriteString("package repeated\n")
	d.writeHubs()
	var names []string
	for _, letter := range []string{"a", "b", "c"}[:variables] {
		name := oneOf(d, letter, strings.ToUpper(letter))
		d.writeVariables(name, names)
		names = append(names, name)
	}
	for range inits {
		d.writeCopies("func init() { _ = %d + %s }", names)
	}
	if err := os.WriteFile(os.Args[3], []byte(d.code.String()), 0o644); err != nil {
		log.Fatal(err)
	}
	fmt.Println(strings.Join(d.pins, " "))
}
