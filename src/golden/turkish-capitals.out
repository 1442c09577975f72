Silver jug

ABROAD BEFORE 1970
  Origin: Türkiye, Italy
  Not shown.
  Last said to be in a country of origin:
    note  firsthand  1968 location: Italy

OWNERS SINCE 1970
  GAP after 1940

EARLIEST FIRSTHAND RECORD
  Written 1950  ledger  firsthand  1920..1940 owner: Ali Işık

OWNERSHIP
  GAP before 1920

  1920..1940  Ali Işık
    2 independent sources in 2 documents; firsthand throughout; corroborated throughout.
    No record of how it was acquired.
    ledger  firsthand  1920..1940 owner: Ali Işık  source 1
    policy  firsthand  1920..1940 owner: Ali Işık  source 2

  GAP after 1940

CUSTODY
  GAP throughout

LOCATION
  GAP before 1965

  1965  Türkiye
    1 independent source in 1 document; firsthand throughout; not corroborated.
    dig  firsthand  1965 location: Türkiye  source 1

  GAP between 1965 and 1968

  1968  Italy
    1 independent source in 1 document; firsthand throughout; not corroborated.
    note  firsthand  1968 location: Italy  source 1

  GAP after 1968

PUBLICATIONS AND SIGHTINGS
  None.

CONFLICTS
  None.

DOCUMENTS
  ledger  1950  Family ledger
  policy  1955  Insurance policy
  dig     1965  Excavation report
  note    1968  Dealer's note
