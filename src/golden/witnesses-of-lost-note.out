Bronze mirror

EARLIEST FIRSTHAND RECORD
  Written 1940  diary  firsthand  1925..1931 owner: Ana
  Written 1940  diary  firsthand  1930 holder: Bo

OWNERSHIP
  GAP before 1925

  1925..1931  Ana
    2 independent sources in 2 documents; firsthand throughout; corroborated throughout.
    No record of how it was acquired.
    diary   firsthand  1925..1931 owner: Ana  source 1
    memoir  firsthand  1925..1931 owner: Ana  source 2

  GAP after 1931

CUSTODY
  GAP before 1930

  1930  Bo
    3 independent sources in 3 documents; firsthand throughout; corroborated throughout.
    letter  secondhand  1930 holder: Bo  source 1
    diary   firsthand   1930 holder: Bo  source 2
    memoir  firsthand   1930 holder: Bo  source 3

  GAP after 1930

PUBLICATIONS AND SIGHTINGS
  None.

CONFLICTS
  None.

DOCUMENTS
  letter  1931     A cousin's letter
  diary   1940     Diary                      cites note, letter
  memoir  1950     Memoir                     cites note, letter
  note    undated  A dealer's note, now lost
