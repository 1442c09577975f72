Marble youth

ABROAD BEFORE 1970
  Origin: Greece
  Recalled later: 2 independent sources in 2 documents.
    letter     firsthand  1952 location: Switzerland        source 1
    affidavit  firsthand  1960..1985 location: Switzerland  source 2

OWNERS SINCE 1970
  1960..1985  Clara Voss; firsthand throughout; according to affidavit
  GAP after 1985

EARLIEST FIRSTHAND RECORD
  Written 1952  letter  firsthand  1952 location: Switzerland

OWNERSHIP
  GAP before 1960

  1960..1985  Clara Voss
    1 independent source in 1 document; firsthand throughout; not corroborated.
    No record of how it was acquired.
    affidavit  firsthand  1960..1985 owner: Clara Voss  source 1

  GAP after 1985

CUSTODY
  GAP throughout

LOCATION
  GAP before 1952

  1952  Switzerland
    1 independent source in 1 document; firsthand throughout; not corroborated.
    letter  firsthand  1952 location: Switzerland  source 1

  GAP between 1952 and 1960

  1960..1985  Switzerland
    1 independent source in 1 document; firsthand throughout; not corroborated.
    affidavit  firsthand  1960..1985 location: Switzerland  source 1

  GAP after 1985

PUBLICATIONS AND SIGHTINGS
  None.

CONFLICTS
  letter indirectly cites guide, which was written later.

DOCUMENTS
  letter     1952     A professor's letter        cites memo
  guide      1975     A guide to the collections
  affidavit  1998     Statement of Clara Voss
  memo       undated  A memo, now lost            cites guide
