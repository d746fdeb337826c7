package shop

func Checkout(c *Customer) string {
	if c.blocked {
		return page("Sorry")
	}
	invoice := &Invoice{Customer: c}
	invoice.Add(500)
	return page("Thanks")
}

func Cancel(i *Invoice) string {
	Refund(i)
	return page("Refunded")
}

func page(title string) string { return "<h1>" + title + "</h1>" }
