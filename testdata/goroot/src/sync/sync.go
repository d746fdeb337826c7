// Package sync stands in for the standard library in tests.
package sync

type WaitGroup struct{ state int }
