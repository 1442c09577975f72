Red-figure krater

ABROAD BEFORE 1970
  Origin: Italy
  Hearsay only: 1 independent source in 3 documents.
    cat80  secondhand  1930..1969 location: Switzerland  source 1, sharing note
    cat95  secondhand  1925 location: France             source 1, sharing note
    cat99  secondhand  1930..1969 location: Switzerland  repeats cat80

OWNERS SINCE 1970
  GAP between 1969 and 1972
  1972  Galerie Nord; firsthand throughout; according to stock
  1972  Bo; firsthand throughout; according to stock
  GAP after 1972

EARLIEST FIRSTHAND RECORD
  Written 1972  stock  firsthand  1970..1972 location: Switzerland
  Written 1972  stock  firsthand  1972 sale: Galerie Nord -> Bo
  The oldest claim, with no firsthand record from its time:
    cat95  secondhand  1925 location: France

OWNERSHIP
  GAP before 1930

  1930..1969  A private collection
    1 independent source in 1 document; not firsthand; not corroborated.
    No record of how it was acquired.
    cat80  secondhand  1930..1969 owner: A private collection  source 1

  GAP between 1969 and 1972

  1972  Galerie Nord
    1 independent source in 1 document; firsthand throughout; not corroborated.
    No record of how it was acquired.
    stock  firsthand  1972 sale: Galerie Nord -> Bo  source 1

  1972  Bo
    1 independent source in 1 document; firsthand throughout; not corroborated.
    stock  firsthand  1972 sale: Galerie Nord -> Bo  source 1

  GAP after 1972

CUSTODY
  GAP throughout

LOCATION
  GAP before 1925

  1925  France
    1 independent source in 1 document; not firsthand; not corroborated.
    cat95  secondhand  1925 location: France  source 1

  GAP between 1925 and 1930

  1930..1969  Switzerland
    1 independent source in 2 documents; not firsthand; not corroborated.
    cat80  secondhand  1930..1969 location: Switzerland  source 1
    cat99  secondhand  1930..1969 location: Switzerland  repeats cat80

  GAP between 1969 and 1970

  1970..1972  Switzerland
    1 independent source in 1 document; firsthand throughout; not corroborated.
    stock  firsthand  1970..1972 location: Switzerland  source 1

  GAP after 1972

PUBLICATIONS AND SIGHTINGS
  None.

CONFLICTS
  None.

DOCUMENTS
  stock  1972     Stock book of Galerie Nord
  cat80  1980     Exhibition catalog          cites note
  cat95  1995     Sale catalog                cites note
  cat99  1999     Another sale catalog        cites cat80
  note   undated  A dealer's note, now lost
