#!/bin/sh
# Adds the package to an empty program, as a user would, and builds README.md's example there. They
# mustn't be told of any guard, loop, panic or stray file. Run it from the project's top.
set -eu
package=$PWD
user=$(mktemp -d)
trap 'rm -rf "$user"' EXIT
cd "$user"
stet new . tool empty >/dev/null
told=$(stet add "$package" disks/platter 2>&1)
echo "$told"
if echo "$told" | grep -qE 'unproved|may not terminate|`panic`|only includes'; then exit 1; fi

sed -n '/^```stet$/,/^```$/p' "$package/README.md" | grep -v '^```' >src/main.stet
stet prove
stet build
[ "$(tmp/main)" = "cylinder 417, head 0, sector 443
cylinder 417, head 3, sector 559
9958332 ns, then 888889 ns
15 from block 999950, at cylinder 416, head 3, sector 320
35 from block 999965, at cylinder 417, head 0, sector 408
1 from block 1000000, at cylinder 417, head 3, sector 559
205 from block 1000001, at cylinder 417, head 0, sector 444
7819751 + 2444138 + 208333 ns, to 21319443
1000000 + 13889 + 486111 ns, to 22819443
700000 + 911111 + 13889 ns, to 24444443
700000 + 6022222 + 2847222 ns, to 34013887
598 from sector 561: unmoved_blocks(1001765)
1 from sector 559: moved_blocks(1000000)
1 from sector 560: free_spares
599 blocks moved
block 1000000 to cylinder 416, head 3, sector 335
block 1001765 to cylinder 416, head 3, sector 336" ]
