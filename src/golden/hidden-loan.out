Clay lamp

EARLIEST FIRSTHAND RECORD
  Written 1930  register  firsthand  1930 loan: Bo -> Museum
  The oldest claim, with no firsthand record from its time:
    catalog  secondhand  1910..1980 loan: Bo -> Museum

OWNERSHIP
  GAP before 1920

  1920..1940  Ana
    1 independent source in 1 document; firsthand throughout; not corroborated.
    No record of how it was acquired.
    ledger  firsthand  1920..1940 owner: Ana  source 1

  GAP between 1940 and 1975

  1975  Bo
    1 independent source in 1 document; firsthand throughout; not corroborated.
    No record of how it was acquired.
    policy  firsthand  1975 owner: Bo  source 1

  GAP after 1975

CUSTODY
  GAP before 1910

  1910..1980  Museum
    1 independent source in 2 documents; firsthand only for 1930; not corroborated.
    register  firsthand   1930 loan: Bo -> Museum        source 1
    catalog   secondhand  1910..1980 loan: Bo -> Museum  repeats register but adds dates

  GAP after 1980

PUBLICATIONS AND SIGHTINGS
  None.

CONFLICTS
  Bo is said to have lent it while someone else owned it:
    1930        loan: Bo -> Museum  according to register
    1920..1940  owner: Ana          according to ledger

DOCUMENTS
  register  1930  Loan register
  ledger    1950  Family ledger
  policy    1975  Insurance policy
  catalog   1985  Sale catalog      cites register
