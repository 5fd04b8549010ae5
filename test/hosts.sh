#!/bin/sh
# Builds the library for C, and tests it through the programs in hosts/c.
set -eu

out=dist/test
stet build --lib c tankwatch.stet -o $out

# The sanitizers catch a leak or a misuse in the callers.
build() {
  cc -O2 -Wall -Wextra -Werror -fsanitize=address,undefined -fno-sanitize-recover -iquote $out \
    "hosts/c/$1.c" $out/tankwatch_rt.c $out/libtankwatch.a -pthread -o "$out/$1"
}

build api_test
build gateway
build demo_fleet

$out/api_test

# Each of the demo's faults brings its own warning and no other, and all 84 accounts balance.
$out/demo_fleet > $out/readings.txt
$out/gateway < $out/readings.txt > $out/reports.txt
grep WARNING $out/reports.txt | cut -d, -f1 > $out/warnings.txt
diff - $out/warnings.txt <<END
2027-01-13 dead-element WARNING dead element
2027-01-14 dripping WARNING trickle
2027-01-15 wet-foam WARNING failing insulation
END
test "$(awk '$3 == "reheating" && $4 == $8 + $11 + $14 + $17' $out/reports.txt | wc -l)" -eq 84

# Only the dead element brings an alert, and that comes on the day that it dies.
grep ALERT $out/reports.txt > $out/alerts.txt
diff - $out/alerts.txt <<END
2027-01-11 19:30:00 dead-element ALERT not heating since 2027-01-11 19:00:00, with 0 liters left
END

# A bad line is reported, and the lines after it still count.
status=0
$out/gateway > $out/mixed.txt 2>&1 <<END || status=$?
heater attic 0 3000 68 60000 20000 10000 0
heater attic 200 3000 68 60000 20000 10000 0
heater attic 200 3000 68 60000 20000 10000 0
reading cellar 85800 0 60000 60000
reading attic 85800 0 60000 60000
reading attic 85800 0 60000 60000
reading attic 86000 0 -127000 60000
reading attic 86000 0 60.5 60000
reading attic 99999999999999999999 0 60000 60000

reading attic 86400 3000 62000 62000
END
test $status -eq 1
diff - $out/mixed.txt <<END
line 1: the volume is out of range
line 3: that name is taken
line 4: no heater has that name
line 6: it isn't later than the last reading
line 7: the top temperature is out of range
line 8: a reading takes 4 numbers
line 9: a reading takes 4 numbers
1970-01-01 attic reheating 500 Wh = use 0 + loss 10 + stored 465 + unexplained 25
END

# Bad conditions leave the good ones in force, and an alert and its end are in local time.
status=0
$out/gateway > $out/stalled.txt 2>&1 <<END || status=$?
heater attic 200 3000 68 60000 20000 10000 3600
conditions attic 60000 20000 off
reading attic 0 0 60000 20000
reading attic 900 0 60000 20000
conditions attic 60000 20000 unknown
reading attic 1800 0 60000 20000
conditions attic 60000 20000 on
conditions cellar 60000 20000 off
conditions attic 95001 40001 maybe
conditions attic 60000 40001 off
conditions attic 60000 20000 maybe
conditions attic 60000 20000
conditions attic 60000 20000 off now
reading attic 2700 0 60000 20000
reading attic 3600 0 60000 20000
reading attic 4500 3000 60000 35000
END
test $status -eq 1
diff - $out/stalled.txt <<END
line 8: no heater has that name
line 9: the thermostat's setting is out of range
line 10: the room's temperature is out of range
line 11: the supply isn't on, off or unknown
line 12: conditions take 2 numbers and a supply
line 13: conditions take 2 numbers and a supply
1970-01-01 02:00:00 attic ALERT not heating since 1970-01-01 01:30:00, with 133 liters left
1970-01-01 02:15:00 attic ALERT ended
END

# Times are printed by the latest offset that was taken, even one from before it was told.
status=0
$out/gateway > $out/shifted.txt 2>&1 <<END || status=$?
heater attic 200 3000 68 60000 20000 10000 0
conditions attic 60000 20000 on
reading attic 6300 0 60000 60000
reading attic 6600 0 60000 20000
reading attic 6900 0 60000 20000
reading attic 7200 0 60000 20000
offset attic 3600
offset cellar 0
offset attic 50401
offset attic
offset attic 0 0
reading attic 7500 0 60000 20000
reading attic 7800 0 60000 20000
reading attic 8100 0 60000 20000
offset attic -50400
reading attic 8400 3000 60000 35000
END
test $status -eq 1
diff - $out/shifted.txt <<END
line 8: no heater has that name
line 9: the offset from UTC is out of range
line 10: an offset takes 1 number
line 11: an offset takes 1 number
1970-01-01 03:15:00 attic ALERT not heating since 1970-01-01 02:45:00, with 133 liters left
1969-12-31 12:20:00 attic ALERT ended
END
