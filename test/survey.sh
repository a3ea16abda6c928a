#!/bin/sh
# Runs the built program on real files.
set -eu

# The built-in survey, written out, gives the same report.
cat > usual.txt <<END
# The built-in survey
real 16 16 0 43 60
real 19 19 44 79 60
real 29 29 0 19 60
real 28 28 20 39 60
real 27 27 40 59 60
real 26 26 60 79 60
shot 0 40
shot 120 16
shot 240 64
shot 360 28
shot 480 52
END
"$PROGRAM" --crash 2@8000 --stall 3@12000+500 > built-in
"$PROGRAM" --survey usual.txt --crash 2@8000 --stall 3@12000+500 | diff built-in -

# The example in README.md.
cat > sill.txt <<END
# A hard sill, under rock that stiffens with depth
model 0 39 0 79 78
model 0 18 0 79 74
model 0 13 0 79 70
real 24 24 20 59 100
shot 0 20
shot 120 60
shot 240 40
shot 360 30
shot 480 50
END
"$PROGRAM" --survey sill.txt --harder > sill
grep -q '^checksum        159c12660d0f8b36$' sill
grep -Fqx '|            :--=+++++***##%@@@%%@%%@@@%%#***++++==-:            |' sill

# A short preview draws a false layer in row 19, which is the picture's eighth.
"$PROGRAM" --survey sill.txt --harder --steps 60 | sed -n 9p | grep -q '@@@@@@@@'

grep -v '^real' sill.txt > field.txt
"$PROGRAM" --survey sill.txt --echoes >> field.txt
"$PROGRAM" --survey field.txt --harder | diff sill -

# The same, from raw recordings.
echo raw >> sill.txt
grep -v '^real' sill.txt > field.txt
"$PROGRAM" --survey sill.txt --echoes >> field.txt
"$PROGRAM" --survey field.txt --harder | diff sill -

# A folder can't be read.
mkdir folder
code=0
"$PROGRAM" --survey folder > out 2> err || code=$?
test "$code" = 2
test ! -s out
grep -q '"folder"' err
