#!/bin/sh
# Follows README.md in a new tool, and runs its rehearsal. Each block of Stet there begins with a
# comment that names its file.
set -eu
package=$PWD
folder=$(mktemp -d)
trap 'rm -rf "$folder"' EXIT

stet new "$folder/tool" tool empty
cd "$folder/tool"
stet add "$package" ops/drain || grep -q '^package ops/drain' package.stet  # It asks for `trusted`.
sed -i '/^package ops\/drain/ s/$/ trusted/' package.stet
awk '/^```stet/ { getline; file = $2; next } /^```/ { file = "" } file { print > file }' "$package/README.md"
grep -q '^test ' src/maintenance.tests
stet test src/maintenance.tests
