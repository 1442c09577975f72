Silver bowl

ABROAD BEFORE 1970
  Origin: Italy, Greece
  Contested: 1 independent source in 2 documents.
    letter   firsthand   1950 location: France  source 1
    catalog  secondhand  1950 location: France  repeats letter
  Last said to be in a country of origin:
    report  secondhand  1978 location: Italy

OWNERS SINCE 1970
  GAP after 1950

EARLIEST FIRSTHAND RECORD
  Written 1950  letter  firsthand  1950 owner: Ana
  Written 1950  letter  firsthand  1950 location: France
  The oldest claim, with no firsthand record from its time:
    letter  secondhand  1920 location: Greece

OWNERSHIP
  GAP before 1950

  1950  Ana
    1 independent source in 1 document; firsthand throughout; not corroborated.
    No record of how it was acquired.
    letter  firsthand  1950 owner: Ana  source 1

  GAP after 1950

CUSTODY
  GAP throughout

LOCATION
  GAP before 1920

  1920  Greece
    1 independent source in 1 document; not firsthand; not corroborated.
    letter  secondhand  1920 location: Greece  source 1

  GAP between 1920 and 1950

  1950  France
    1 independent source in 2 documents; firsthand throughout; not corroborated.
    letter   firsthand   1950 location: France  source 1
    catalog  secondhand  1950 location: France  repeats letter

  GAP between 1950 and 1978

  1978  Italy
    1 independent source in 1 document; not firsthand; not corroborated.
    report  secondhand  1978 location: Italy  source 1

  GAP after 1978

PUBLICATIONS AND SIGHTINGS
  None.

CONFLICTS
  None.

DOCUMENTS
  letter   1950  Ana to her brother
  report   1995  Police report
  catalog  2000  Sale catalog        cites letter
