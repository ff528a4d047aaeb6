#!/bin/sh
# Keys a large roster with the built program, and checks that sort(1) agrees with its order: both
# from the keys, in each of its ways of comparing text, and from the original columns.
set -eu
export LC_ALL=C
workers=${WORKERS:-100000}

cat > rules <<'END'
field card: unique number
field class: one of A, B, C
field hours: number with 2 decimals
field name: text
by class
by hours
by name descending
by card
END

awk -v count="$workers" 'BEGIN {
  srand(1)
  print "card,class,hours,name"
  for (i = 0; i < count; i++) {
    name = ""
    for (n = int(rand() * 4); n >= 0; n--) name = name substr("abz", 1 + int(rand() * 3), 1)
    class = substr("ABC", 1 + int(rand() * 3), 1)
    printf "%d,%s,%.2f,%s\n", count / 2 - i, class, (int(rand() * 200) - 100) / 4, name
  }
}' > roster

"$PROGRAM" roster rules roster --csv > keyed
tail -n +2 keyed > called

for mode in '' -f -d -V; do
  sort -t, -k2,2n called | sort $mode | cmp - called
done

tail -n +2 roster | sort -t, -k2,2 -k3,3n -k4,4r -k1,1n > expected
cut -d, -f2- called | cmp - expected

first=$(head -n 1 expected | cut -d, -f1)
last=$(tail -n 1 expected | cut -d, -f1)
"$PROGRAM" why rules roster "$last" "$first" > reason
grep -qF "(card $first) goes before" reason
