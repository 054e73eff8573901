#!/bin/sh
# The laboratory's run has to give the figures and the printed text that Python's decimal module
# gave for the same working.
set -e

mkdir -p tmp
stet build bench/laboratory.stet -o tmp/laboratory
tmp/laboratory > tmp/laboratory.txt
tmp/laboratory 1 print_to | diff tmp/laboratory.txt -

diff - tmp/laboratory.txt <<END
precision 18
sample 1034865700.627113, bead 671528822.683661, fineness 6490491163.23
inexact: working true, totals false
5914632 passed, and the report's checksum is 2735746635786299562
precision 9
sample 1034865700.627113, bead 671528822.683661, fineness 6490491164.25
inexact: working true, totals false
5914632 passed, and the report's checksum is 8421423397283341574
END
