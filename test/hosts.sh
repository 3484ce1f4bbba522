#!/bin/sh
# Builds the library, and runs the Go caller's tests against it. It runs in the project's folder.
set -e

stet build --lib c steward.stet -o hosts/go/steward/lib
cd hosts/go
go vet ./...
GOEXPERIMENT=cgocheck2 go test -race -count=1 ./...
