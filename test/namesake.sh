#!/bin/sh
# Plans for packages that are named like one that they import. They need a real folder for the
# standard library, which the simulated machine lacks.
. "$(dirname "$0")/helpers.sh"
goroot=$project/testdata/goroot
mkdir wrap

cat > wrap/a.go <<'GO'
package log

import "log"

type Options struct{ flag bool }

type Config struct{ Options }

type Logger struct {
	*log.Logger
	Config
}

func Describe(l *Logger) any { return &l.flag }
GO
"$PROGRAM" --goroot "$goroot" wrap low=Logger high=Describe > out
diff - out <<'PLAN'
package low
  type Options (a.go:5)
  type Config (a.go:7)
  type Logger (a.go:9, pinned)
  make public: Options.flag (a.go:5), for high

package high
  imports low
  func Describe (a.go:14, pinned)

Divided the 4 declarations of log into 2 packages.
1 private name must become public.
Once public, these fields are seen by JSON and other encoders: Options.flag
PLAN

cat > wrap/a.go <<'GO'
package sync

import "sync"

type Status struct{ state string }

type Group struct {
	sync.WaitGroup
	Status
}

func Describe(g *Group) string { return g.state }

func Serve() string { return Describe(nil) }
GO
"$PROGRAM" --goroot "$goroot" wrap low=Group high=Serve > out
diff - out <<'PLAN'
package low
  type Status (a.go:5)
  type Group (a.go:7, pinned)
  func Describe (a.go:12)

package high
  imports low
  func Serve (a.go:14, pinned)

Divided the 4 declarations of sync into 2 packages.
0 private names must become public.
PLAN
