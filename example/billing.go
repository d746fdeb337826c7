// Package shop is a small tangle to try the planner on.
package shop

type cents int

const taxPercent = 20

type Invoice struct {
	Customer *Customer
	total    cents
}

func (i *Invoice) Add(price cents) { i.total += price + tax(price) }

func tax(price cents) cents { return price * taxPercent / 100 }

func Refund(i *Invoice) { i.total = 0 }
