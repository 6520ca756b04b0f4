#!/bin/sh
# Adds the package to a new program, as a user would, and runs the README's example there.
set -eu

package=$PWD
work=$(mktemp -d)
trap 'rm -rf "$work"' EXIT

stet new "$work/user" tool empty
cd "$work/user"
rm -f src/*.tests
stet add "$package" local/moving_keys

sed -n '/^```stet$/,/^```$/p' "$package/README.md" | grep -v '^```' > src/main.stet
stet run src/main.stet > printed.txt
diff - printed.txt <<'END'
car passes bus at hour 1/3
next change at hour 4/7
bus passes car at hour 4/7
bus goes at 0 from hour 1
bus goes at 70 from hour 5/4
END

# The claims on the advances that take a visit count calls, which mustn't stop a visit from
# advancing another map.
cat > src/main.stet <<'END'
import local/moving_keys { Fraction, MovingMap, Step }

fn main() {
  var road = MovingMap<Int>.new(), shadow = MovingMap<Int>.new()
  road.advance_each(Fraction(1), crossing => {
    _ = shadow.advance_to(crossing.time) catch _ { panic("crossings come earliest first") }
  })

  road.insert(1, Fraction(0), Fraction(1))
  _ = road.set_plan(1, [Step { trigger: :at_value(Fraction(1)), rate: Fraction(0) }])
  _ = road.rename(1, 2)
  road.advance_each_with_steps(Fraction(2), event => {
    if event is :step(step) {
      _ = shadow.advance_with_steps(step.time) catch _ { panic("steps come earliest first") }
    }
  })
}
END
stet prove
