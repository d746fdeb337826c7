// Package png stands in for the standard library in tests.
package png
