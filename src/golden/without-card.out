Clay tablet

SET ASIDE
  card 1930: Collector's index card
    card  firsthand  1930 owner: Ana
    card  firsthand  1930 sale: ? -> ?

EARLIEST FIRSTHAND RECORD
  Written 1975  handbook  firsthand  1975 publication: Handbook, no. 7

OWNERSHIP
  GAP throughout

CUSTODY
  GAP throughout

PUBLICATIONS AND SIGHTINGS
  1975  Handbook, no. 7
    1 independent source in 1 document; firsthand throughout; not corroborated.
    handbook  firsthand  1975 publication: Handbook, no. 7  source 1

CONFLICTS
  None.

DOCUMENTS
  handbook  1975  Handbook of tablets
