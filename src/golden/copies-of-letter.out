Marble head

SET ASIDE
  letter 1931: Ana to her brother
    Cited by geneva, london, guide, memoir
    letter  firsthand  1925..1931 owner: Ana
    letter  firsthand  1925..1931 location: Switzerland

ABROAD BEFORE 1970
  Origin: Italy
  Documented at the time: 1 independent source in 2 documents.
    geneva  firsthand  1925..1931 location: Switzerland  source 1, sharing letter
    london  firsthand  1925..1931 location: Switzerland  source 1, sharing letter

OWNERS SINCE 1970
  GAP after 1940

EARLIEST FIRSTHAND RECORD
  Written 1950  geneva  firsthand  1925..1931 owner: Ana
  Written 1950  geneva  firsthand  1925..1931 location: Switzerland

OWNERSHIP
  GAP before 1925

  1925..1940  Ana
    2 independent sources in 4 documents; firsthand throughout; corroborated only for 1925..1931.
    No record of how it was acquired.
    geneva  firsthand   1925..1931 owner: Ana  source 1, sharing letter
    london  firsthand   1925..1931 owner: Ana  source 1, sharing letter
    guide   secondhand  1925..1931 owner: Ana  source 1, sharing letter
    memoir  firsthand   1925..1940 owner: Ana  source 2

  GAP after 1940

CUSTODY
  GAP throughout

LOCATION
  GAP before 1925

  1925..1931  Switzerland
    1 independent source in 2 documents; firsthand throughout; not corroborated.
    geneva  firsthand  1925..1931 location: Switzerland  source 1, sharing letter
    london  firsthand  1925..1931 location: Switzerland  source 1, sharing letter

  GAP after 1931

PUBLICATIONS AND SIGHTINGS
  None.

CONFLICTS
  None.

DOCUMENTS
  geneva  1950  Geneva catalog
  london  1955  London catalog
  guide   1958  Collector's guide
  memoir  1960  A neighbor's memoir
