Marble head of a youth

SET ASIDE
  letter 1931-03-10: Ana Rossi to her brother
    Cited by survey, catalog
    letter  firsthand  1925..1931 owner: Ana Rossi

EARLIEST FIRSTHAND RECORD
  Written 1962  survey  firsthand  1960..1962 owner: Hale, Edward
  The oldest claim, with no firsthand record from its time:
    catalog  secondhand  1928..1931 owner: Ana Rossi

OWNERSHIP
  GAP before 1928

  1928..1931  Ana Rossi
    1 independent source in 1 document; not firsthand; not corroborated.
    No record of how it was acquired.
    catalog  secondhand  1928..1931 owner: Ana Rossi  source 1

  GAP between 1931 and 1960

  1960..1962  Hale, Edward
    1 independent source in 1 document; firsthand throughout; not corroborated.
    No record of how it was acquired.
    survey  firsthand  1960..1962 owner: Hale, Edward  source 1

  GAP after 1962

CUSTODY
  GAP throughout

PUBLICATIONS AND SIGHTINGS
  None.

CONFLICTS
  None.

DOCUMENTS
  survey   1962  Survey of private collections
  catalog  1985  Marlow's sale catalog, lot 41  cites survey
