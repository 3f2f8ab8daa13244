#!/bin/sh
# Checks that another program can add the package and call it, which the package's own tests don't.
set -eu

package=$PWD
program=$(mktemp -d)
trap 'rm -rf "$program"' EXIT
cd "$program"
stet new user tool empty
cd user
stet add "$package" you/twosides
cat >src/main.stet <<'END'
import you/twosides
import you/twosides/named

fn main() {
  :sides(plain) = twosides.split(2, []) else panic("expected sides")
  :sides(evened) = named.split<Int>([7, 8], [], even: true) else panic("expected sides")
  Console.print("{plain} {evened.right}")
}
END
[ "$(stet run src/main.stet)" = "[left, left] [7]" ]
