Faience cat

ABROAD BEFORE 1983
  Origin: Egypt
  Not shown.

OWNERS SINCE 1983
  GAP throughout

EARLIEST FIRSTHAND RECORD
  Written 1955  register  firsthand  1950..1955 loan: Ana -> City Museum
  Written 1955  register  firsthand  1955 publication: Guide to the Museum, London

OWNERSHIP
  GAP throughout

CUSTODY
  GAP before 1950

  1950..1955  City Museum
    1 independent source in 1 document; firsthand throughout; not corroborated.
    register  firsthand  1950..1955 loan: Ana -> City Museum  source 1

  GAP after 1955

PUBLICATIONS AND SIGHTINGS
  1955  Guide to the Museum, London
    1 independent source in 1 document; firsthand throughout; not corroborated.
    register  firsthand  1955 publication: Guide to the Museum, London  source 1

CONFLICTS
  None.

DOCUMENTS
  register  1955  City Museum loan register
