#!/bin/sh
# Scans a hundred thousand frames of each animation with the built program, in seconds.
set -e

for animation in swarm flight ripple fill; do
  timeout 10 "$PROGRAM" scan "$animation" > report
  grep -q '^Frames scanned: 100,000,' report
  grep -q 'exactly as requested: [1-9]' report
  grep -q 'too dim: 0$' report
  grep -q 'but dark: 0$' report
  grep -q 'ghost glows: 0$' report
done

for fault in open:CF short:CF; do
  timeout 10 "$PROGRAM" scan --fault "$fault" > report
  grep -q 'ghost glows: [1-9]' report
done

# Dimming puts no light out, so a healthy brooch's counts stay the same.
for animation in swarm flight ripple fill; do
  timeout 10 "$PROGRAM" scan "$animation" > report
  timeout 10 "$PROGRAM" scan "$animation" --brightness 1 > dimmed
  [ "$(tail -n 4 dimmed)" = "$(tail -n 4 report)" ]
done

# Over eight hours of wear. The counts are those of the scan that took one frame at a time, on any
# number of cores.
while read -r animation fault counts; do
  for cores in 1 2 3 8; do
    STET_CORES=$cores timeout 10 "$PROGRAM" scan "$animation" --frames 3000000 --fault "$fault" > report
    found=$(sed -n 's/^  .*: //p' report | paste -s -d ' ' -)
    if [ "$found" != "$counts" ]; then
      echo "$animation $fault on $cores cores: expected $counts, found $found"
      exit 1
    fi
  done
done << 'END'
swarm healthy 76,362,634 0 0 0
swarm open:CF 71,028,234 4,485,985 848,415 1,953,430
swarm short:CF 28,866,891 41,595,821 5,899,922 10,369,970
flight healthy 219,400,000 0 0 0
flight open:CF 199,300,000 17,100,000 3,000,000 0
flight short:CF 91,437,500 113,712,500 14,250,000 7,900,000
ripple healthy 132,545,297 0 0 0
ripple open:CF 121,227,262 9,845,323 1,472,712 3,027,303
ripple short:CF 21,572,705 106,090,775 4,881,817 16,554,546
fill healthy 160,765,800 0 0 0
fill open:CF 139,439,000 18,926,850 2,399,950 0
fill short:CF 122,012,705 2,618,220 36,134,875 872,755
END
