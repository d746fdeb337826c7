// Package log stands in for the standard library in tests.
package log

type Logger struct{ flag int }
