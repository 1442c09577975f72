Bronze mirror

EARLIEST FIRSTHAND RECORD
  Written 1932  register  firsthand  1930..1932 loan: ? -> Museum
  The oldest claim, with no firsthand record from its time:
    stock  firsthand  1925..1935 holder: Dealer

OWNERSHIP
  GAP before 1950

  1950  Ana
    2 independent sources in 2 documents; firsthand throughout; corroborated throughout.
    No record of how it was acquired.
    invoice  firsthand  1950 sale: Ana -> Bo     source 1
    probate  firsthand  1950 bequest: Ana -> Bo  source 2

  1950  Bo
    2 independent sources in 2 documents; firsthand throughout; corroborated throughout.
    invoice  firsthand  1950 sale: Ana -> Bo     source 1
    probate  firsthand  1950 bequest: Ana -> Bo  source 2

  GAP after 1950

CUSTODY
  GAP before 1925

  1925..1935  Dealer
    1 independent source in 1 document; firsthand throughout; not corroborated.
    stock  firsthand  1925..1935 holder: Dealer  source 1

  1930..1932  Museum
    1 independent source in 1 document; firsthand throughout; not corroborated.
    register  firsthand  1930..1932 loan: ? -> Museum  source 1

  GAP after 1935

PUBLICATIONS AND SIGHTINGS
  None.

CONFLICTS
  Two holders at once:
    1930..1932  Museum  according to register
    1925..1935  Dealer  according to stock
  Accounts of a transfer disagree:
    1950  sale: Ana -> Bo     according to invoice
    1950  bequest: Ana -> Bo  according to probate

DOCUMENTS
  register  1932  Loan register
  stock     1935  Stock book
  invoice   1950  Invoice
  probate   1950  Probate record
