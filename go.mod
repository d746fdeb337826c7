module untangle

go 1.23
