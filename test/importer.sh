#!/bin/sh
# A program that says `must not panic` has to be able to multiply.
set -e

package=$PWD
program=$(mktemp -d)
trap 'rm -rf "$program"' EXIT

cd "$program"
stet new . tool empty
stet add "$package" lab/assay

cat > src/main.stet <<'END'
import lab/assay { Context, Number }

must not panic

fn main() {
  var context = Context.new(9)
  for argument in Env.args() {
    number = Number.parse("{argument}")
    Console.print("{context.multiply(number, number)}")
  }
}
END

stet prove
