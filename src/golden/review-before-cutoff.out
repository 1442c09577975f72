Bronze mirror

ABROAD BEFORE 1970-11-14
  Origin: Italy
  Documented at the time: 1 independent source in 1 document.
    review  firsthand  1970 location: France  source 1

OWNERS SINCE 1970-11-14
  GAP throughout

EARLIEST FIRSTHAND RECORD
  Written 1970        catalog  firsthand  1970 location: France
  Written 1970-06-12  review   firsthand  1970 location: France

OWNERSHIP
  GAP throughout

CUSTODY
  GAP throughout

LOCATION
  GAP before 1970

  1970  France
    1 independent source in 2 documents; firsthand throughout; not corroborated.
    catalog  firsthand  1970 location: France  source 1
    review   firsthand  1970 location: France  repeats catalog

  GAP after 1970

PUBLICATIONS AND SIGHTINGS
  None.

CONFLICTS
  None.

DOCUMENTS
  catalog  1970        Sale catalog
  review   1970-06-12  Review of the sale  cites catalog
