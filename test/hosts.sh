#!/bin/sh
# Builds the library for Go, and runs the Go tests.
set -e

stet build fares.stet --lib c -o hosts/go/fares/lib
cd hosts/go
go vet ./...
go test -count=1 ./...
