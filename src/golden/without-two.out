Bronze lamp

SET ASIDE
  receipt 1950: Receipt
    receipt  firsthand  1940..1950 owner: Bo
    receipt  firsthand  1950 location: France
  note undated: Note said to be in the family
    Cited by receipt

EARLIEST FIRSTHAND RECORD
  Written 1960  inventory  firsthand  1930..1960 owner: Ana

OWNERSHIP
  GAP before 1930

  1930..1960  Ana
    1 independent source in 1 document; firsthand throughout; not corroborated.
    No record of how it was acquired.
    inventory  firsthand  1930..1960 owner: Ana  source 1

  GAP after 1960

CUSTODY
  GAP throughout

PUBLICATIONS AND SIGHTINGS
  None.

CONFLICTS
  None.

DOCUMENTS
  inventory  1960  House inventory
