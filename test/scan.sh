#!/bin/sh
# Scans a hundred thousand frames of each animation with the built program, in seconds.
set -e

for animation in swarm flight ripple fill; do
  timeout 10 "$PROGRAM" scan "$animation" > report
  grep -q '^Frames scanned: 100,000,' report
  grep -q 'exactly as requested: [1-9]' report
  grep -q 'too dim: 0$' report
  grep -q 'but dark: 0$' report
  grep -q 'ghost glows: 0$' report
done

for fault in open:CF short:CF; do
  timeout 10 "$PROGRAM" scan --fault "$fault" > report
  grep -q 'ghost glows: [1-9]' report
done
