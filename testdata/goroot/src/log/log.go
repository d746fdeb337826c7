// Package log stands in for the standard library in tests.
package log

type Logger struct{ flag int }

type Level int

func (Level) flag() {}

type Flagger interface{ flag() }

type Flags = struct{ flag int }
