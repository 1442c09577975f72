Gilded coffin

SET ASIDE
  license 1965-05: Export license
    license  secondhand  1920..1964 location: Egypt
    license  firsthand   1965-05 location: Switzerland
    license  firsthand   1965-05 sale: Cairo dealer -> Galerie Nord

ABROAD BEFORE 1970
  Origin: Egypt
  Recalled later: 1 independent source in 1 document.
    memoir  firsthand  1968 location: France  source 1

OWNERS SINCE 1970
  GAP before 2017-07-03
  2017-07-03  Galerie Nord; firsthand throughout; according to invoice
  2017-07-03  City Museum; firsthand throughout; according to invoice
  GAP after 2017-07-03

EARLIEST FIRSTHAND RECORD
  Written 1998  memoir  firsthand  1968 location: France

OWNERSHIP
  GAP before 2017-07-03

  2017-07-03  Galerie Nord
    1 independent source in 1 document; firsthand throughout; not corroborated.
    No record of how it was acquired.
    invoice  firsthand  2017-07-03 sale: Galerie Nord -> City Museum  source 1

  2017-07-03  City Museum
    1 independent source in 1 document; firsthand throughout; not corroborated.
    invoice  firsthand  2017-07-03 sale: Galerie Nord -> City Museum  source 1

  GAP after 2017-07-03

CUSTODY
  GAP throughout

LOCATION
  GAP before 1968

  1968  France
    1 independent source in 1 document; firsthand throughout; not corroborated.
    memoir  firsthand  1968 location: France  source 1

  GAP after 1968

PUBLICATIONS AND SIGHTINGS
  None.

CONFLICTS
  None.

DOCUMENTS
  memoir   1998        A restorer's memoir
  invoice  2017-07-03  Invoice
