Marble head

ABROAD BEFORE 1970
  Origin: Italy
  Documented at the time: 2 independent sources in 2 documents.
    letter  firsthand  1925..1931 location: Switzerland  source 1
    survey  firsthand  1962 location: France             source 2
  Last said to be in a country of origin:
    diary  firsthand  1924 location: Italy

OWNERS SINCE 1970
  1960..1985  Edward Hale; firsthand only for 1960..1962; according to survey, catalog
  GAP after 1985

EARLIEST FIRSTHAND RECORD
  Written 1924  diary  firsthand  1924 location: Italy

OWNERSHIP
  GAP before 1925

  1925..1931  Ana
    1 independent source in 1 document; firsthand throughout; not corroborated.
    No record of how it was acquired.
    letter  firsthand  1925..1931 owner: Ana  source 1

  GAP between 1931 and 1960

  1960..1985  Edward Hale
    1 independent source in 2 documents; firsthand only for 1960..1962; not corroborated.
    No record of how it was acquired.
    survey   firsthand   1960..1962 owner: Edward Hale  source 1
    catalog  secondhand  1960..1985 owner: Edward Hale  repeats survey but adds dates

  GAP after 1985

CUSTODY
  GAP throughout

LOCATION
  GAP before 1924

  1924  Italy
    1 independent source in 1 document; firsthand throughout; not corroborated.
    diary  firsthand  1924 location: Italy  source 1

  GAP between 1924 and 1925

  1925..1931  Switzerland
    1 independent source in 2 documents; firsthand throughout; not corroborated.
    letter   firsthand   1925..1931 location: Switzerland  source 1
    catalog  secondhand  1925..1931 location: Switzerland  repeats letter

  GAP between 1931 and 1962

  1962  France
    1 independent source in 1 document; firsthand throughout; not corroborated.
    survey  firsthand  1962 location: France  source 1

  GAP after 1962

PUBLICATIONS AND SIGHTINGS
  None.

CONFLICTS
  None.

DOCUMENTS
  diary    1924  Diary of the dig
  letter   1931  Ana to her brother
  survey   1962  Heads in Private Hands
  catalog  1985  Sale catalog            cites letter, survey
