#!/bin/sh
# Builds the library for Go, and runs the Go tests against it. It runs in the package's folder.
set -eu

stet build --lib c shifts.stet -o go/shifts/lib
cd go
go vet ./...
go test -count=1 ./...
