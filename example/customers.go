package shop

type Customer struct {
	Name    string
	blocked bool
}

func Block(c *Customer) { c.blocked = true }
