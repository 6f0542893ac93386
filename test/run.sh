#!/bin/sh
# Tries the built program, $PROGRAM, on real files. It runs in an empty folder.
set -eu

"$PROGRAM" db create --capacity 2
"$PROGRAM" db add a --acidity 4.5 --clay 20 --phosphorus 3.5 --depth 20
"$PROGRAM" db add b --acidity 5.2 --clay 35 --phosphorus 12 --depth 20
"$PROGRAM" db add c --acidity 6.1 --clay 55 --phosphorus 30 --depth 40

"$PROGRAM" db search --acidity 5..6 > out 2> err
printf 'label,acidity,clay,phosphorus,depth\nb,5.2,35,12,20\n' | diff - out
echo 'found 1 sample, read 2 of 2 buckets' | diff - err
