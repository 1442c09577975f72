# provenance

This command is for a researcher who has to say where an antiquity has been, as before an auction.
You list what each invoice, catalog and letter says about the object, and which of them cite which,
in a text file called a *dossier*. The command prints who owned the object, who held it and where it
was, with the documents behind each spell of time. It counts documents that copied one source as one
source, and it shows the gaps, the conflicts and the earliest firsthand record.

## A first history

Run `stet build`, which writes the program to tmp/main. Then give it a dossier, such as this one, in
which a catalog repeats a letter and stretches its dates.

    $ cat examples/mirror.txt
    object: Bronze mirror
    origin: Italy

    document letter 1931: Ana Rossi to her brother
      firsthand 1925..1931 owner: Ana Rossi
      firsthand 1931 location: France

    document catalog 1985: Marlow's sale catalog
      cites: letter
      secondhand 1910..1931 owner: Ana Rossi
      firsthand 1960..1985 owner: Edward Hale

The report counts the two as one source for Ana Rossi, and doesn't assume that she kept the mirror.

    $ tmp/main examples/mirror.txt
    Bronze mirror

    EARLIEST FIRSTHAND RECORD
      Written 1931  letter  firsthand  1925..1931 owner: Ana Rossi
      Written 1931  letter  firsthand  1931 location: France
      The oldest claim, with no firsthand record from its time:
        catalog  secondhand  1910..1931 owner: Ana Rossi

    OWNERSHIP
      GAP before 1910

      1910..1931  Ana Rossi
        1 independent source in 2 documents; firsthand only for 1925..1931; not corroborated.
        No record of how it was acquired.
        letter   firsthand   1925..1931 owner: Ana Rossi  source 1
        catalog  secondhand  1910..1931 owner: Ana Rossi  repeats letter but adds dates

      GAP between 1931 and 1960

      1960..1985  Edward Hale
        1 independent source in 1 document; firsthand throughout; not corroborated.
        No record of how it was acquired.
        catalog  firsthand  1960..1985 owner: Edward Hale  source 1

      GAP after 1985

    CUSTODY
      GAP throughout

    LOCATION
      GAP before 1931

      1931  France
        1 independent source in 1 document; firsthand throughout; not corroborated.
        letter  firsthand  1931 location: France  source 1

      GAP after 1931

    PUBLICATIONS AND SIGHTINGS
      None.

    CONFLICTS
      None.

    DOCUMENTS
      letter   1931  Ana Rossi to her brother
      catalog  1985  Marlow's sale catalog     cites letter

[examples/head.txt](examples/head.txt) is a longer dossier, with a sale, a loan and a conflict, and
[examples/head.out](examples/head.out) is its report.

With no file, the program reads standard input. It exits with one of these codes.

| Code | Meaning |
|-|-|
| 0 | It printed a history, whatever its conflicts or its verdict. |
| 1 | The dossier has a mistake, a cutoff has no origin, or an id after `--without` is unknown. |
| 2 | The arguments are wrong, or the file can't be read. |
| 3 | Some output was lost. |

## Writing a dossier

Each document has an id, the date it was written and a title. Under it go the ids that it `cites`,
with commas between, and its *mentions* of the object. Mark a mention `firsthand` if the writer saw
it or took part, which makes the document a *witness*. Otherwise it's `secondhand`, or *hearsay*. A
document with no mentions, such as a lost letter, needs no date. Indenting is optional, and a line
that begins with `#` is a comment.

**Don't mark a mere copy as firsthand, since that can inflate the count of sources.** A witness who
cites a lost or secondhand letter saw more than the letter is known to have, and so is a source.

| After the dates | Is evidence that |
|-|-|
| `owner: A` | A owned it |
| `holder: A` | A physically had it |
| `sale: A -> B`, `gift: A -> B`, `bequest: A -> B` | A and then B owned it, on that one date |
| `loan: A -> B` | B physically had it |
| `location: COUNTRY` | it was physically in that country |
| `publication: WHERE`, `sighting: WHERE` | it was published or seen there |

A date is `1931`, `1931-05` or `1931-05-02`, where `1931` means some time in that year. A period
such as `1925..1931` means all the time from one date to the other. If one end is inside the other,
only that end is certain, so `1931-05..1931` is read as 1931-05, and not as May to December. Write
`?` for a side of `->` that isn't named, and give each anonymous collection a name of its own.

A line `origin: Italy`, anywhere in the dossier, names a country where the object may have been
found. Give each such country a line of its own. Any other location is *abroad*. A comma in the
country of an `origin` or a `location` is a mistake, though other names may have commas.

**Spell each name and each country one way.** They're matched ignoring case and the width of spaces.
I, i, İ and ı are one letter, and invisible formatting characters, such as U+200E, are dropped.
Other accents and punctuation make another spelling, so "Peru" isn't "Perú".

## Reading the report

A *spell* is an unbroken time for which one name is documented as the owner, the holder or the
location. A *gap* is a time for which none is.

- A document **repeats** another behind the same spell if it cites it, directly or through others,
  and witnessed no more of the spell than that one did.
- Secondhand mentions **sharing** a cited document are one source, even if that document is lost.
- A time is **firsthand** if a witness speaks for it, and **corroborated** if two independent
  sources both do. Only what's certain counts: `1920..1931` speaks for 1925, but not for June 1931.
- A spell of ownership that lists no sale, gift or bequest to its owner says "No record of how it
  was acquired". It adds "except in an earlier spell" if a spell of that name above it lists one.
- Locations have a section if the dossier gives any, and it follows custody's rules. A location
  shows no owner or holder, and no other mention shows a location, not even a sighting.
- A deal that names no owner or holder, such as `sale: ? -> ?` or `loan: A -> ?`, is in no spell and
  closes no gap. It's listed in a section of its own.

### Conflicts

The program never picks a side in a conflict, and it quotes each document with its own dates. A
missing document may explain some conflicts. It reports each of these:

- There are two owners, two holders or two locations at once, even if one person is unnamed.
- Someone owned it after parting with it, or before acquiring it.
- Two accounts of one transfer disagree.
- Someone lent it while another owned it, with no record that the lender had it then. It's no excuse
  that the lender got it later in the loan.
- A document cites a later one, even through others.

[NOTES.md](NOTES.md) has the exact rules.

## Was it abroad before a cutoff?

`--cutoff` adds two sections under the object's name, and changes nothing else. It takes a single
date, and the dossier needs an `origin`.

    $ tmp/main --cutoff 1970 examples/mirror.txt
    Bronze mirror

    ABROAD BEFORE 1970
      Origin: Italy
      Documented at the time: 1 independent source in 1 document.
        letter  firsthand  1931 location: France  source 1

    OWNERS SINCE 1970
      1960..1985  Edward Hale; firsthand throughout; according to catalog
      GAP after 1985

    ...

"Before the cutoff" means before that date's first day, and "certainly" means whichever days the
dates mean. A mention is *early* if it certainly has the object abroad before the cutoff. It
*stands* if it certainly has it abroad on some day that's before the cutoff, and later than every
mention of it in a country of origin. Even hearsay or a vague copy counts there, and so does a
mention after the cutoff, such as a loan back to Italy in 1990. The *verdict* is the first of these
that has any mentions, or else "Not shown."

| Verdict | Its mentions |
|-|-|
| Documented at the time | firsthand ones that stand, in documents that were certainly written before the cutoff and cite nothing certainly later than themselves, even through others |
| Recalled later | other firsthand ones that stand |
| Hearsay only | secondhand ones that stand |
| Contested | early ones |

Only that verdict's mentions are listed, and they're counted as if they were behind one spell, even
if their countries differ. Below them come the last mentions in a country of origin, which are those
that no other such mention certainly ends after.

OWNERS SINCE has the spells and gaps of OWNERSHIP, except those whose last date is certainly before
the cutoff. Each spell keeps its whole period, and names all its documents.

## Setting a document aside

`--without` shows what's left of the history if a document is discredited. Give it once for each
document, with or without `--cutoff`. The whole dossier is still checked for mistakes. A section at
the top lists what each such document said, and which documents cite it directly.

    $ tmp/main --without letter examples/mirror.txt
    Bronze mirror

    SET ASIDE
      letter 1931: Ana Rossi to her brother
        Cited by catalog
        letter  firsthand  1925..1931 owner: Ana Rossi
        letter  firsthand  1931 location: France

    EARLIEST FIRSTHAND RECORD
      Written 1985  catalog  firsthand  1960..1985 owner: Edward Hale
      The oldest claim, with no firsthand record from its time:
        catalog  secondhand  1910..1931 owner: Ana Rossi

    OWNERSHIP
      GAP before 1910

      1910..1931  Ana Rossi
        1 independent source in 1 document; not firsthand; not corroborated.
        No record of how it was acquired.
        catalog  secondhand  1910..1931 owner: Ana Rossi  source 1

    ...

The letter's mentions are behind nothing else in the report, and DOCUMENTS neither lists it nor
shows it as cited.

**The documents that cite it keep their own mentions,** so a forger's story can live on in its
copies. It still links them, as a lost letter does: ten catalogs that repeat it are one source,
"sharing letter". So are witnesses who cite it and saw no more than it did, though their mentions
stay firsthand.

It isn't reported for citing a later document, but its date and its citations still count against
those that cite it. A witness that draws on a later document through it isn't "Documented at the
time", and CONFLICTS shows why.

## Limits

- Any text but an origin's own spelling counts as abroad, even `Italia`, `Rome`, `Italy?` or
  `unknown`, and `#` begins no comment in the middle of a line. Weiß and Weiss are one name.
- OWNERS SINCE doesn't mark a disputed spell, and the earliest record may cite a later document. So
  read CONFLICTS too.
- A lone copy of a set-aside document isn't marked, as the catalog above isn't, and it can
  corroborate a spell.
- A copy that reverses a sale, two lenders of one loan, and lending in a gap after selling raise no
  conflict. A vaguer copy of `sale: ? -> ?` can raise a second conflict about the same sale.
- Dates that are vague within one year can hide a conflict, or raise a false one. So "None" doesn't
  show that the dates can all be true.
- Three slips aren't refused. `Ana --> Bo` is a deal by "Ana -", `document book: 1975: Book` is
  undated, and a second `--cutoff` replaces the first.

## How far it's checked

`stet prove` proves the rules below for every run that finishes. The proofs start from a dossier
that has been read, and end before it's printed, except for a spell's count of sources. So reading
the options and the dossier, looking up cited ids, matching spellings and the rest of the printing
are only tested. To the proofs, a misspelled country of origin is abroad. Below, "cites" includes
citing through others, and a set-aside document's mentions count only where that's said.

These are proved:

- **Sources.** A spell has one source if each of its mentions is in one letter, is hearsay that
  cites it, or is a witness's that cites it and adds no dates to one of its firsthand mentions, in
  the spell or set aside. No two of a spell's sources are in one document, neither is hearsay that
  cites the other, and they aren't both hearsay that cites a third.
- **Spells.** Each mention is in a spell for each name that it's evidence for, and a spell has no
  other mentions, so no loan is behind a spell of ownership. Each day of a spell is one that a
  mention of that name could include. A mention is only read with vaguer dates than its own if it
  cites one that says as much of the time.
- **Gaps.** A day that no spell could include is in a gap, and a day that one must include isn't.
- **Firsthand and corroborated.** No date is firsthand unless a witness speaks for it, or
  corroborated unless two independent sources do. Any two witnesses in different documents count as
  independent here. A day of a spell that has a witness, or two counted sources, gets the credit.
- **The earliest record.** The earliest records are exactly the firsthand ones that weren't
  certainly written after another. Neither they nor a verdict take a mention to run past its
  document's date.
- **A cutoff.** The verdict and its mentions are exactly those that the table gives. OWNERS SINCE
  leaves out just the spells that certainly ended before the cutoff, and hides no later day of a
  gap.
- **Two at once.** Two spells clash exactly when their names differ and each certainly began before
  the other ended. If two mentions clash in that way, so do two spells that list them.
- **Setting aside.** Just the named documents are set aside, no mention is lost or made up, and none
  of theirs is behind a spell or a verdict.

That every spell has a document is checked on every run. These are only tested:

- A spell's count of sources isn't too low, and leaves out a witness who only repeats another even
  if the spell has other sources too. A verdict's sources are counted in the same way.
- Just the copies get their original's dates, and a secondhand copy changes no spell or gap.
- Periods that meet are joined unless someone else had a turn. Spells and gaps are printed in order,
  with the right note on how it was acquired.
- The other conflicts are found, including two at once with someone unnamed, and each conflict
  quotes the right documents.
- Loans change nothing about ownership, and locations and a cutoff change nothing about it or
  custody. Apart from late citations, the conflicts are as if set-aside documents said nothing.

`stet test --scripts` runs the tests. Many of them draw dossiers at random, and compare the printed
report with a plain model. One runs the examples on this page.

## Finding your way in the code

| To see | Read, in src/ |
|-|-|
| The data, and what always holds of it | dossier, events, dates, citations, copies, setting_aside |
| How a dossier is read | line_breaks, lines, spellings, reading, linking |
| How spells and gaps are found | spells, coverage, timeline |
| How sources are counted | sources, witnesses, grouping, assessments |
| How conflicts are found | overlaps, doubts, accounts, loans, late_citations |
| The earliest record, and a cutoff's verdict | earliest, abroad |
| The command, and what it prints | main, report |

A module's own tests are beside it. src/report_tests/ has tests that read a whole report back, by
subject, and src/test_helpers/ has their models. src/golden/ has dossiers with their exact reports.
