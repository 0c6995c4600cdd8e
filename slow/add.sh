#!/bin/sh
# Adds the package to an empty program, as a user would, and builds each of README.md's examples
# there. They mustn't be told of any guard, loop, panic or stray file, and each example has to print
# the text that's shown below it. Run it from the project's top.
set -eu
package=$PWD
user=$(mktemp -d)
trap 'rm -rf "$user"' EXIT
cd "$user"
stet new . tool empty >/dev/null
told=$(stet add "$package" disks/platter 2>&1)
echo "$told"
if echo "$told" | grep -qE 'unproved|may not terminate|`panic`|only includes'; then exit 1; fi

# Prints one of the blocks in a language, counting from 1.
fenced() {
  awk -v opening='```'"$1" -v wanted="$2" '
    /^```/ { is_wanted = $0 == opening && ++seen == wanted; next }
    is_wanted' "$package/README.md"
}

count=$(grep -c '^```stet$' "$package/README.md")
for number in $(seq "$count"); do
  fenced stet "$number" >src/main.stet
  stet prove
  stet build
  tmp/main >tmp/printed
  fenced text "$number" | diff - tmp/printed
done
echo "All $count examples print what README.md shows."
