Bronze mirror

SET ASIDE
  invoice 1931: Invoice
    Cited by news
    invoice  firsthand  1931 owner: Bo

EARLIEST FIRSTHAND RECORD
  Written 1950  diary  firsthand  1931-09..1940 owner: Bo
  The oldest claim, with no firsthand record from its time:
    news  secondhand  1931 owner: Bo

OWNERSHIP
  GAP before 1931

  1931  Bo
    1 independent source in 1 document; not firsthand; not corroborated.
    No record of how it was acquired.
    news  secondhand  1931 owner: Bo  source 1

  GAP between 1931 and 1931-09

  1931-09..1940  Bo
    1 independent source in 1 document; firsthand throughout; not corroborated.
    No record of how it was acquired.
    diary  firsthand  1931-09..1940 owner: Bo  source 1

  GAP after 1940

CUSTODY
  GAP throughout

PUBLICATIONS AND SIGHTINGS
  None.

CONFLICTS
  None.

DOCUMENTS
  news   1931-06-12  Newspaper
  diary  1950        Diary
