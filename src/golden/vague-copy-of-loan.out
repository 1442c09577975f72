Bronze mirror

EARLIEST FIRSTHAND RECORD
  Written 1931-12  label     firsthand  1931-09 loan: Bo -> Museum
  Written 1931-12  register  firsthand  1920..1931-03 loan: Ana -> Bo

OWNERSHIP
  GAP before 1920

  1920..1940  Ana
    1 independent source in 1 document; firsthand throughout; not corroborated.
    No record of how it was acquired.
    will  firsthand  1920..1940 owner: Ana  source 1

  GAP after 1940

CUSTODY
  GAP before 1920

  1920..1931-03  Bo
    1 independent source in 2 documents; firsthand throughout; not corroborated.
    register  firsthand   1920..1931-03 loan: Ana -> Bo  source 1
    catalog   secondhand  1931 loan: Ana -> Bo           repeats register

  GAP between 1931-03 and 1931-09

  1931-09  Museum
    1 independent source in 1 document; firsthand throughout; not corroborated.
    label  firsthand  1931-09 loan: Bo -> Museum  source 1

  GAP after 1931-09

PUBLICATIONS AND SIGHTINGS
  None.

CONFLICTS
  Bo is said to have lent it while someone else owned it:
    1931-09     loan: Bo -> Museum  according to label
    1920..1940  owner: Ana          according to will

DOCUMENTS
  label     1931-12  Museum label
  register  1931-12  Bo's loan register
  will      1940     Ana's will
  catalog   1985     Sale catalog        cites register
