#!/bin/sh
# Runs the built program, $PROGRAM, on a dossier far larger than any real one: a chain of 1,000
# sales, and 4,000 catalogs that each cite the one before and repeat the first sale.
set -eu

awk 'BEGIN {
  print "object: Head"
  for (n = 1000; n < 2000; n++) {
    print "document d" n " " n ": Invoice"
    print "firsthand " n " sale: Owner " n " -> Owner " (n + 1)
  }
  cited = 1000
  for (n = 2000; n < 6000; n++) {
    print "document d" n " 2020: Catalog"
    print "cites: d" cited
    print "secondhand 1000 sale: Owner 1000 -> Owner 1001"
    cited = n
  }
}' > in

"$PROGRAM" in > out
test "$(grep -c '1 independent source in 4,\{0,1\}001 documents' out)" = 2
test "$(grep -c 'GAP between' out)" = 999

# A vague date that suits two spells is copied down a chain of 4,000, whose ids run backward. This
# takes under a second, unless each copy is traced a step at a time.
awk 'BEGIN {
  print "object: Head"
  print "document letter 1932:\nfirsthand 1931-01 owner: Bo\nfirsthand 1931-12 owner: Bo"
  print "document d5001: A lost note"
  for (n = 5000; n > 1000; n--) {
    print "document d" n " 2020:\ncites: d" (n + 1) "\nsecondhand 1931 owner: Bo"
  }
}' > in

timeout 60 "$PROGRAM" in > out
test "$(grep -c '2 independent sources in 4,\{0,1\}001 documents' out)" = 1
