Glass flask

EARLIEST FIRSTHAND RECORD
  Written 1902  receipt  firsthand  1902 sale: ? -> Ana
  The oldest claim, with no firsthand record from its time:
    catalog  secondhand  1900..1950 owner: Ana

OWNERSHIP
  GAP before 1900

  1900..1950  Ana
    4 independent sources in 4 documents; firsthand only for 1902, 1905, 1940; corroborated only for 1902, 1905, 1940.
    receipt  firsthand   1902 sale: ? -> Ana    source 1
    deed     firsthand   1905 owner: Ana        source 2
    invoice  firsthand   1940 sale: Ana -> ?    source 3
    catalog  secondhand  1900..1950 owner: Ana  source 4

  GAP after 1950

CUSTODY
  GAP before 1930

  1930  Museum
    1 independent source in 1 document; firsthand throughout; not corroborated.
    register  firsthand  1930 loan: Bo -> Museum  source 1

  GAP after 1930

PUBLICATIONS AND SIGHTINGS
  None.

CONFLICTS
  Ana is said to have owned it before acquiring it:
    1902        sale: ? -> Ana  according to receipt
    1900..1950  owner: Ana      according to catalog
  Bo is said to have lent it while someone else owned it:
    1930        loan: Bo -> Museum  according to register
    1900..1950  owner: Ana          according to catalog
  Ana is said to have owned it after parting with it:
    1940        sale: Ana -> ?  according to invoice
    1900..1950  owner: Ana      according to catalog

DOCUMENTS
  receipt   1902  Receipt
  deed      1905  Deed
  register  1930  Loan register
  invoice   1940  Invoice
  catalog   1985  Catalog
