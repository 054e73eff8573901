#!/bin/sh
# In a native build, ten million weighings have to take seconds at most, and give the figures that
# Python's decimal module gave for the same working.
set -e

mkdir -p tmp
stet build bench/arithmetic.stet -o tmp/arithmetic
timeout 10 tmp/arithmetic > tmp/arithmetic.txt

diff - tmp/arithmetic.txt <<END
sample 54993403.211599
bead 5500257.067635
ratio 0.100016670117169738
fineness 1163005642.43
END
