// Package tzdata stands in for the standard library in tests.
package tzdata
