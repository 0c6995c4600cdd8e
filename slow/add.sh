#!/bin/sh
# Adds the package to an empty program, as a user would, and builds README.md's example there. They
# mustn't be told of any guard, loop, panic or stray file. Run it from the project's top.
set -eu
package=$PWD
user=$(mktemp -d)
trap 'rm -rf "$user"' EXIT
cd "$user"
stet new . tool empty >/dev/null
told=$(stet add "$package" disks/platter 2>&1)
echo "$told"
if echo "$told" | grep -qE 'unproved|may not terminate|`panic`|only includes'; then exit 1; fi

sed -n '/^```stet$/,/^```$/p' "$package/README.md" | grep -v '^```' >src/main.stet
stet prove
stet build
[ "$(tmp/main)" = "cylinder 417, head 0, sector 443
cylinder 417, head 3, sector 559
9958332 ns, then 888889 ns" ]
