// Package slices stands in for the standard library in tests.
package slices

func Clone[S ~[]E, E any](s S) S { return append(S(nil), s...) }
