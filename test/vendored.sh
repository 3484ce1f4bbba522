#!/bin/sh
# Copies the demo into a project of its own, which vendors the built library. From that copy alone, it
# has to build, and to print what it prints without vendoring. It runs in the project's folder.
set -e

work=$(mktemp -d)
trap 'rm -rf "$work"' EXIT
mkdir -p "$work/library/steward" "$work/service"
cp hosts/go/go.mod "$work/library"
cp hosts/go/steward/*.* "$work/library/steward"
stet build --lib c steward.stet -o "$work/library/steward/lib"

cp hosts/go/demo/main.go "$work/service"
cd "$work/service"
go mod init service
go mod edit -require couriercash@v0.0.0 -replace couriercash=../library
go run . > ../unvendored.txt

go mod vendor
rm -r ../library
go run -mod=vendor . > ../vendored.txt
diff ../unvendored.txt ../vendored.txt
