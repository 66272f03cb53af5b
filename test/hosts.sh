#!/bin/sh
# Builds the library for Go, and runs the tests of the Go caller.
set -e

stet build steward.stet --lib go -o dist/go
cd hosts/go
go vet .
go test -count=1 .
