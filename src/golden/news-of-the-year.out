Bronze mirror

EARLIEST FIRSTHAND RECORD
  Written 1931  invoice  firsthand  1931 owner: Bo

OWNERSHIP
  GAP before 1931-09

  1931-09..1940  Bo
    2 independent sources in 3 documents; firsthand throughout; corroborated only for 1931.
    No record of how it was acquired.
    invoice  firsthand   1931 owner: Bo           source 1
    diary    firsthand   1931-09..1940 owner: Bo  source 2
    news     secondhand  1931 owner: Bo           repeats invoice

  GAP after 1940

CUSTODY
  GAP throughout

PUBLICATIONS AND SIGHTINGS
  None.

CONFLICTS
  None.

DOCUMENTS
  invoice  1931        Invoice
  news     1931-06-12  Newspaper  cites invoice
  diary    1950        Diary
