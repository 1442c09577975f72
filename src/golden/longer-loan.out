Clay lamp

EARLIEST FIRSTHAND RECORD
  Written 1930  register  firsthand  1930 loan: Bo -> Museum
  The oldest claim, with no firsthand record from its time:
    ledger  firsthand  1920..1940 owner: Ana

OWNERSHIP
  GAP before 1920

  1920..1940  Ana
    1 independent source in 1 document; firsthand throughout; not corroborated.
    No record of how it was acquired.
    ledger  firsthand  1920..1940 owner: Ana  source 1

  GAP after 1940

CUSTODY
  GAP before 1922

  1922..1925  Bo
    1 independent source in 1 document; firsthand throughout; not corroborated.
    stock  firsthand  1922..1925 holder: Bo  source 1

  1925..1935  Museum
    2 independent sources in 2 documents; firsthand throughout; corroborated only for 1930.
    register  firsthand  1930 loan: Bo -> Museum        source 1
    stock     firsthand  1925..1935 loan: Bo -> Museum  source 2

  GAP after 1935

PUBLICATIONS AND SIGHTINGS
  None.

CONFLICTS
  None.

DOCUMENTS
  register  1930  Loan register
  stock     1935  Bo's stock book
  ledger    1950  Family ledger
