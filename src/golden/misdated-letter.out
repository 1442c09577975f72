Bronze mirror

ABROAD BEFORE 1970
  Origin: Italy
  Documented at the time: 1 independent source in 2 documents.
    survey   firsthand  1925..1931 location: France  source 1, sharing letter
    catalog  firsthand  1925..1931 location: France  source 1, sharing letter

OWNERS SINCE 1970
  GAP throughout

EARLIEST FIRSTHAND RECORD
  Written 1931  letter  firsthand  1925..1931 location: France

OWNERSHIP
  GAP throughout

CUSTODY
  GAP throughout

LOCATION
  GAP before 1925

  1925..1931  France
    1 independent source in 3 documents; firsthand throughout; not corroborated.
    letter   firsthand  1925..1931 location: France  source 1
    survey   firsthand  1925..1931 location: France  repeats letter
    catalog  firsthand  1925..1931 location: France  repeats letter

  GAP after 1931

PUBLICATIONS AND SIGHTINGS
  None.

CONFLICTS
  letter cites book, which was written later.

DOCUMENTS
  letter   1931  Ana to her brother  cites book
  book     1945  Book
  survey   1950  Survey              cites letter
  catalog  1960  Sale catalog        cites letter
