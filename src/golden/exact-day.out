Bronze mirror

ABROAD BEFORE 1970-11-14
  Origin: Italy
  Documented at the time: 1 independent source in 1 document.
    card  firsthand  1970 location: Switzerland  source 1
  Last said to be in a country of origin:
    diary  firsthand  1960 location: Italy

OWNERS SINCE 1970-11-14
  1970-11-14  Bo; firsthand throughout; according to receipt
  GAP after 1970-11-14

EARLIEST FIRSTHAND RECORD
  Written 1950  letter  firsthand  1950 location: France

OWNERSHIP
  GAP before 1970-11-13

  1970-11-13  Ana
    1 independent source in 1 document; firsthand throughout; not corroborated.
    No record of how it was acquired.
    receipt  firsthand  1970-11-13 owner: Ana  source 1

  1970-11-14  Bo
    1 independent source in 1 document; firsthand throughout; not corroborated.
    No record of how it was acquired.
    receipt  firsthand  1970-11-14 owner: Bo  source 1

  GAP after 1970-11-14

CUSTODY
  GAP throughout

LOCATION
  GAP before 1950

  1950  France
    1 independent source in 1 document; firsthand throughout; not corroborated.
    letter  firsthand  1950 location: France  source 1

  GAP between 1950 and 1960

  1960  Italy
    1 independent source in 1 document; firsthand throughout; not corroborated.
    diary  firsthand  1960 location: Italy  source 1

  GAP between 1960 and 1965

  1965  Spain
    1 independent source in 1 document; firsthand throughout; not corroborated.
    yearbook  firsthand  1965 location: Spain  source 1

  GAP between 1965 and 1970

  1970  Switzerland
    1 independent source in 1 document; firsthand throughout; not corroborated.
    card  firsthand  1970 location: Switzerland  source 1

  GAP between 1970 and 1970-11-13

  1970-11-13  Austria
    1 independent source in 1 document; firsthand throughout; not corroborated.
    receipt  firsthand  1970-11-13 location: Austria  source 1

  GAP after 1970-11-13

PUBLICATIONS AND SIGHTINGS
  None.

CONFLICTS
  None.

DOCUMENTS
  letter    1950        Ana to her brother
  diary     1960        Ana's diary
  yearbook  1970        Museum yearbook
  card      1970-03     A postcard
  receipt   1970-11-14  A receipt
