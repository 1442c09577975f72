Clay tablet

SET ASIDE
  card 1930: Index card
    Cited by witness
    card  firsthand  1930 location: France

ABROAD BEFORE 1970
  Origin: Iraq
  Recalled later: 1 independent source in 1 document.
    witness  firsthand  1950 location: France  source 1

OWNERS SINCE 1970
  GAP throughout

EARLIEST FIRSTHAND RECORD
  Written 1950  witness  firsthand  1950 location: France

OWNERSHIP
  GAP throughout

CUSTODY
  GAP throughout

LOCATION
  GAP before 1950

  1950  France
    1 independent source in 1 document; firsthand throughout; not corroborated.
    witness  firsthand  1950 location: France  source 1

  GAP after 1950

PUBLICATIONS AND SIGHTINGS
  None.

CONFLICTS
  witness indirectly cites book, which was written later.

DOCUMENTS
  witness  1950  A visitor's diary
  book     1975  Handbook
