#!/bin/sh
# Adds the package to a new program, as a user would, and runs the README's example there.
set -eu

package=$PWD
work=$(mktemp -d)
trap 'rm -rf "$work"' EXIT

stet new "$work/user" tool empty
cd "$work/user"
rm -f src/*.tests
stet add "$package" local/moving_keys

sed -n '/^```stet$/,/^```$/p' "$package/README.md" | grep -v '^```' > src/main.stet
stet run src/main.stet > printed.txt
diff - printed.txt <<'END'
car passes bus at hour 1/3
next change at hour 4/7
bus passes car at hour 4/7
bus goes at 0 from hour 1
bus goes at 70 from hour 5/4
END

# The claim on `advance_each` counts calls, which mustn't stop a visit from advancing another map.
cat > src/main.stet <<'END'
import local/moving_keys { Fraction, MovingMap }

fn main() {
  var road = MovingMap<Int>.new(), shadow = MovingMap<Int>.new()
  road.advance_each(Fraction(1), crossing => {
    _ = shadow.advance_to(crossing.time) catch _ { panic("crossings come earliest first") }
  })
}
END
stet prove
