Bronze mirror

EARLIEST FIRSTHAND RECORD
  Written 1930  ledger  firsthand  1930 sale: ? -> ?
  The oldest claim, with no firsthand record from its time:
    will  secondhand  1910..1920 owner: Ana

OWNERSHIP
  GAP before 1910

  1910..1940  Ana
    1 independent source in 1 document; firsthand only for 1920..1940; not corroborated.
    No record of how it was acquired.
    will  firsthand   1920..1940 owner: Ana  source 1
    will  secondhand  1910..1920 owner: Ana  not counted again

  1935  Bo
    1 independent source in 1 document; firsthand throughout; not corroborated.
    deed  firsthand  1935 gift: ? -> Bo  source 1

  GAP after 1940

CUSTODY
  GAP throughout

DEALS WITH NO NAMED OWNER OR HOLDER
  ledger  firsthand  1930 sale: ? -> ?

PUBLICATIONS AND SIGHTINGS
  None.

CONFLICTS
  Two owners at once:
    1935        Bo   according to deed
    1920..1940  Ana  according to will
  Two owners at once:
    1920..1940  Ana           according to will
    1930        sale: ? -> ?  according to ledger

DOCUMENTS
  ledger  1930  Auction ledger
  deed    1935  Deed of gift
  will    1940  Ana's will
