Bronze mirror

ABROAD BEFORE 1970
  Origin: Italy
  Documented at the time: 1 independent source in 2 documents.
    catalog  firsthand  1931 location: France  source 1
    review   firsthand  1931 location: France  repeats catalog

OWNERS SINCE 1970
  GAP after 1931

EARLIEST FIRSTHAND RECORD
  Written 1931        catalog  firsthand  1931 sale: Ana -> Bo
  Written 1931        catalog  firsthand  1931 location: France
  Written 1931-06-12  review   firsthand  1931 sale: Ana -> Bo
  Written 1931-06-12  review   firsthand  1931 location: France

OWNERSHIP
  GAP before 1931

  1931  Ana
    1 independent source in 2 documents; firsthand throughout; not corroborated.
    No record of how it was acquired.
    catalog  firsthand  1931 sale: Ana -> Bo  source 1
    review   firsthand  1931 sale: Ana -> Bo  repeats catalog

  1931  Bo
    1 independent source in 2 documents; firsthand throughout; not corroborated.
    catalog  firsthand  1931 sale: Ana -> Bo  source 1
    review   firsthand  1931 sale: Ana -> Bo  repeats catalog

  GAP after 1931

CUSTODY
  GAP throughout

LOCATION
  GAP before 1931

  1931  France
    1 independent source in 2 documents; firsthand throughout; not corroborated.
    catalog  firsthand  1931 location: France  source 1
    review   firsthand  1931 location: France  repeats catalog

  GAP after 1931

PUBLICATIONS AND SIGHTINGS
  None.

CONFLICTS
  None.

DOCUMENTS
  catalog  1931        Sale catalog
  review   1931-06-12  Review of the sale  cites catalog
