#!/bin/sh
# Runs the built program, $PROGRAM, on a dossier far larger than any real one: a chain of 1,000
# sales, and 4,000 catalogs that each cite the one before and repeat the first sale.
set -eu

awk 'BEGIN {
  print "object: Head"
  for (n = 1000; n < 2000; n++) {
    print "document d" n " " n ": Invoice"
    print "firsthand " n " sale: Owner " n " -> Owner " (n + 1)
  }
  cited = 1000
  for (n = 2000; n < 6000; n++) {
    print "document d" n " 2020: Catalog"
    print "cites: d" cited
    print "secondhand 1000 sale: Owner 1000 -> Owner 1001"
    cited = n
  }
}' > in

"$PROGRAM" in > out
test "$(grep -c '1 independent source in 4,\{0,1\}001 documents' out)" = 2
test "$(grep -c 'GAP between' out)" = 999
