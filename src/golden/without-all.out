Glass flask

SET ASIDE
  label 1955: Dealer's label
    label  firsthand  1955 location: France

ABROAD BEFORE 1970
  Origin: Syria
  Not shown.

OWNERS SINCE 1970
  GAP throughout

EARLIEST FIRSTHAND RECORD
  None.

OWNERSHIP
  GAP throughout

CUSTODY
  GAP throughout

PUBLICATIONS AND SIGHTINGS
  None.

CONFLICTS
  None.

DOCUMENTS
  None.
