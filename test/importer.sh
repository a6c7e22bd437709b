#!/bin/sh
# Checks busy_provider.stet as a tool that has added the package, as README.md says to. This tool
# also asks a router itself inside `drain.scope`, which the package's claims mustn't forbid.
set -eu
package=$PWD
folder=$(mktemp -d)
trap 'rm -rf "$folder"' EXIT

stet new "$folder/tool" tool empty
cd "$folder/tool"
stet add "$package" ops/drain || grep -q '^package ops/drain' package.stet  # It asks for `trusted`.
sed -i '/^package ops\/drain/ s/$/ trusted/' package.stet
sed 's|^import drain|import ops/drain|
  s|^  drained = .*|&\n  _ = Routers.neighbors("north.example")|' "$package/test/busy_provider.stet" > src/main.stet
grep -q '_ = Routers.neighbors' src/main.stet
stet needs --fix
stet check
