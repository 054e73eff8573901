#!/bin/sh
# In a native build, a series has to take ten million readings in seconds at most, and lose nothing.
# Each line has the count, the total, the range, the mean and the standard deviation.
set -e

mkdir -p tmp
stet build bench/replicates.stet -o tmp/replicates
timeout 10 tmp/replicates > tmp/replicates.txt

diff - tmp/replicates.txt <<END
10000000 123454000 0.0000 12.3454 0.0000
20000000 246910000 0.0002 12.3455 0.000100000003*
10000000 5.00000000e30* 1.00000000e24* 5.00000000e23* 5.00000025e23*
END
