#!/bin/sh
# Builds the library for Go, and runs the tests of the Go caller.
set -e

stet build steward.stet --lib go -o dist/go
cd hosts/go
go vet ./...
go test -count=1 .

# README.md shows the first example in full, and what it prints.
first_block() {
  awk -v fence='```'"$1" '$0 == fence { on = 1; next } on && $0 == "```" { exit } on' ../../README.md
}

first_block go | diff - first/main.go
if [ "$(go run ./first)" != "$(first_block text)" ]; then
  echo "README.md doesn't show what its first example prints" >&2
  exit 1
fi
