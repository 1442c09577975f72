#!/bin/sh
# Runs the built program, $PROGRAM, on a dossier far larger than any real one: a chain of 1,000
# sales, and 4,000 catalogs that each cite the one before and repeat the first sale.
set -eu

awk 'BEGIN {
  print "object: Head"
  for (n = 1000; n < 2000; n++) {
    print "document d" n " " n ": Invoice"
    print "firsthand " n " sale: Owner " n " -> Owner " (n + 1)
  }
  cited = 1000
  for (n = 2000; n < 6000; n++) {
    print "document d" n " 2020: Catalog"
    print "cites: d" cited
    print "secondhand 1000 sale: Owner 1000 -> Owner 1001"
    cited = n
  }
}' > in

"$PROGRAM" in > out
test "$(grep -c '1 independent source in 4,\{0,1\}001 documents' out)" = 2
test "$(grep -c 'GAP between' out)" = 999

# A vague date that suits two spells is copied down a chain of 4,000, whose ids run backward. This
# takes under a second, unless each copy is traced a step at a time.
awk 'BEGIN {
  print "object: Head"
  print "document letter 1932:\nfirsthand 1931-01 owner: Bo\nfirsthand 1931-12 owner: Bo"
  print "document d5001: A lost note"
  for (n = 5000; n > 1000; n--) {
    print "document d" n " 2020:\ncites: d" (n + 1) "\nsecondhand 1931 owner: Bo"
  }
}' > in

timeout 60 "$PROGRAM" in > out
test "$(grep -c '2 independent sources in 4,\{0,1\}001 documents' out)" = 1

# 1,000 witnesses see it abroad, in a chain of citations that has to be searched for a later
# document. 4,000 catalogs repeat a lost note, which takes it back before all of them.
awk 'BEGIN {
  print "object: Head\norigin: Italy\ndocument dig 0900:\nfirsthand 0900 location: Italy"
  for (n = 1000; n < 2000; n++) {
    print "document d" n " " n ":\ncites: " (n == 1000 ? "dig" : "d" (n - 1))
    print "firsthand " n " location: Country " (n % 7) "\nfirsthand " n " owner: Owner " n
  }
  print "document d2000: A lost note"
  for (n = 2001; n <= 6000; n++) {
    print "document d" n " 2020:\ncites: d" (n - 1) "\nsecondhand 0950 location: Country " (n % 7)
  }
}' > in

timeout 60 "$PROGRAM" --cutoff 1970 in > out
grep -q '^  Documented at the time: 970 independent sources in 970 documents\.$' out
test "$(grep -c '; firsthand throughout; according to' out)" = 30
timeout 60 "$PROGRAM" --cutoff 1000 in > out
grep -q '^  Hearsay only: 1 independent source in 4,000 documents\.$' out

# Setting the note aside leaves its 4,000 catalogs one source.
timeout 60 "$PROGRAM" --cutoff 1000 --without d2000 in > out
grep -q '^  Hearsay only: 1 independent source in 4,000 documents\.$' out

# Every document but the dig's is set aside.
timeout 60 "$PROGRAM" --cutoff 1970 $(seq -f '--without=d%g' 1000 6000) in > out
grep -q '^  Not shown\.$' out
test "$(grep -c '^    Cited by d[0-9]*$' out)" = 4999
test "$(grep -c '^    d[0-9]*  [a-z]*hand  ' out)" = 6000

# 4,000 witnesses repeat a letter word for word, in the year that it tells of.
awk 'BEGIN {
  said = "firsthand 1931 owner: Ana\nfirsthand 1931 location: France"
  print "object: Head\norigin: Italy\ndocument letter 1931:\n" said
  for (n = 0; n < 4000; n++) print "document d" n " 1931-06-12:\ncites: letter\n" said
}' > in

timeout 60 "$PROGRAM" --cutoff 1970 in > out
test "$(grep -c '1 independent source in 4,001 documents' out)" = 3
timeout 60 "$PROGRAM" --cutoff 1970 --without letter in > out
test "$(grep -c '1 independent source in 4,000 documents' out)" = 3

# 4,000 loans are each doubted inside a longer one, against just the owner's deed of that year.
awk 'BEGIN {
  print "object: Head\ndocument catalog 9000:\nsecondhand 0900..8000 owner: Ana"
  print "secondhand 0800..8500 loan: Bo -> Museum\nsecondhand 8400 owner: Bo"
  for (n = 1000; n < 5000; n++) {
    print "document d" n " " n ":\nfirsthand " n " loan: Bo -> Museum\nfirsthand " n " owner: Ana"
  }
}' > in

timeout 60 "$PROGRAM" in > out
test "$(grep -c '^  Bo is said to have lent it' out)" = 4000
test "$(grep -c 'owner: Ana  *according to d' out)" = 4000
