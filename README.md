# provenance

Builds an antiquity's history from a dossier of dated documents. It prints spells of ownership,
custody and location with the documents behind each, collapses claims that were copied from one
source, and shows the gaps, the conflicts and the earliest firsthand record.

    stet build
    tmp/main examples/head.txt

That prints [examples/head.out](examples/head.out). With no file, it reads standard input. It exits
with 0 if it printed a history, even one with conflicts, 1 for a mistake in the dossier, a cutoff
with no origin or an unknown id after `--without`, 2 for bad arguments or a file that can't be read,
and 3 if output was lost.

## The dossier

    object: Marble head of a youth

    document letter 1931-03-10: Ana Rossi to her brother
      firsthand 1925..1931 owner: Ana Rossi

    document catalog 1985: Marlow's sale catalog, lot 41
      cites: letter
      secondhand 1910..1931 owner: Ana Rossi

Each document has an id, the date it was written and a title. Under it go the ids that it `cites`,
with commas between, and its mentions of the object. A mention is `firsthand` if the writer saw it
or took part, and otherwise `secondhand`. A document with no mentions, such as a lost letter, needs
no date. Indenting is optional, and a line that begins with `#` is a comment. Lines may end with LF,
CR LF, CR or any other of Unicode's line breaks.

| After the dates | Is evidence that |
|-|-|
| `owner: A` | A owned it |
| `holder: A` | A physically had it |
| `sale: A -> B`, `gift: A -> B`, `bequest: A -> B` | A and then B owned it, on that one date |
| `loan: A -> B` | B physically had it |
| `location: COUNTRY` | it was physically in that country |
| `publication: WHERE`, `sighting: WHERE` | it was published or seen there |

A date is `1931`, `1931-05` or `1931-05-02`, where `1931` means some time in that year. A period
such as `1925..1931` means all the time from one date to the other. If one end is inside the other,
only that end is certain, so `1931-05..1931` is read as 1931-05, and not as May to December. Write
`?` for a side of `->` that isn't named, and give each anonymous collection a name of its own.

A line `origin: Italy`, anywhere in the dossier, names a country where the object may have been
found. Give each such country a line of its own. Any other location is *abroad*. A comma in the
country of an `origin` or a `location` is a mistake, though other names may have commas.

**Spell each name and each country one way.** They're matched ignoring case and the width of spaces.
I, i, İ and ı are one letter, and invisible formatting characters, such as U+200E, U+200B, U+FEFF
and U+00AD, are dropped. Other accents and punctuation still make another spelling, so "Peru" isn't
"Perú". Beside `origin: Italy`, each of "Italy.", "Italia" and "Rome" counts as abroad.

## The history

For that dossier, the spell of ownership is:

    1910..1931  Ana Rossi
      1 independent source in 2 documents; firsthand only for 1925..1931; not corroborated.
      No record of how it was acquired.
      letter   firsthand   1925..1931 owner: Ana Rossi  source 1
      catalog  secondhand  1910..1931 owner: Ana Rossi  repeats letter but adds dates

- A document **repeats** another behind the same spell if it cites it, directly or through others,
  and witnessed no more of the spell than that one did. Giving the original's own dates never adds
  to them, even if the copy was written before they were over.
- Secondhand accounts **sharing** a cited document are one source, even if that document is lost.
- A time is **firsthand** if a witness speaks for it, and **corroborated** if two independent
  sources both do. Only what's certain counts: `1920..1931` speaks for 1925, but not for June 1931.
- A spell of ownership that lists no sale, gift or bequest to its owner says "No record of how it
  was acquired". It adds "except in an earlier spell" if a spell of that name above it lists one.
- A **gap** is a time for which no owner, no holder or no location is documented.
- **Locations** have a section if the dossier gives any, which follows custody's rules. A location
  shows no owner or holder, and no other mention shows a location, not even a sighting.
- A deal that names no owner or holder, such as `sale: ? -> ?` or `loan: A -> ?`, is in no spell and
  closes no gap. It's listed in a section of its own.
- **Conflicts** are two owners or holders at once, even if one is unnamed, two locations at once,
  owning it after parting with it or before acquiring it, rival accounts of a transfer, lending what
  someone else owned without holding it, even if the lender got it later in the loan, and citing a
  later document, even through others. A missing document may explain some. The program never picks
  a side, and quotes each document with its own dates. Against a loan, a parting or an acquiring, it
  quotes an owner only if those dates could have a part in the conflict. Dates that are vague within
  one year can hide a conflict, or raise a false one, so "None" doesn't show that the dates can all
  be true. [NOTES.md](NOTES.md) has examples, and the rules for loans.
- A **back-dated loan** is judged by its first date alone. If the lender had it by the end, a loan
  that begins in a gap, or on the first or last day of another's spell, passes even though it runs
  through that spell. A shorter loan inside it is still judged by its own dates, unless the lender
  could have had it when the longer one began.

## Before a cutoff

`--cutoff 1970` puts a statement under the object's name, and changes nothing else. It takes a
single date, and the dossier needs an `origin`. "Before the cutoff" means before that date's first
day, and "certainly" means whichever days the dates mean.

    ABROAD BEFORE 1970
      Origin: Italy
      Documented at the time: 2 independent sources in 2 documents.
        letter  firsthand  1925..1931 location: Switzerland  source 1
        survey  firsthand  1962 location: France             source 2
      Last said to be in a country of origin:
        diary  firsthand  1924 location: Italy

    OWNERS SINCE 1970
      1960..1985  Edward Hale; firsthand only for 1960..1962; according to survey, catalog
      GAP after 1985

A mention is *early* if it certainly has the object abroad before the cutoff. It *stands* if it
certainly has it abroad on some day that's before the cutoff, and later than every mention of it in
a country of origin, even hearsay. The verdict is the first of these that has any mentions, or else
"Not shown."

| Verdict | Its mentions |
|-|-|
| Documented at the time | firsthand ones that stand, in documents that were certainly written before the cutoff and cite nothing certainly later than themselves, even through others |
| Recalled later | other firsthand ones that stand |
| Hearsay only | secondhand ones that stand |
| Contested | early ones |

Only that verdict's mentions are listed, and they're counted as if they were behind one spell, even
if their countries differ. Every verdict exits with 0. The last mentions in a country of origin are
those that no other such mention certainly ends after.

The owners are the spells and gaps of OWNERSHIP, except those whose last date is certainly before
the cutoff. Each spell keeps its whole period, and names all its documents.

## Setting a document aside

`--without letter` shows what's left of the history if that document is discredited. Give it once
for each document, with or without `--cutoff`. The whole dossier is still checked for mistakes. A
section under the object's name, above any statement, keeps the record of what each one said and of
which documents cite it directly.

    SET ASIDE
      letter 1931-03-10: Ana Rossi to her brother
        Cited by survey, catalog
        letter  firsthand  1925..1931 owner: Ana Rossi

Its mentions are behind nothing else in the report, it isn't reported for citing a later document,
and DOCUMENTS neither lists it nor shows it as cited.

**The documents that cite it keep their own mentions,** so a forger's story can live on in its
copies. The document still links them, as a lost letter does: ten catalogs that repeat it are one
source, "sharing letter". So are witnesses who cite it and saw no more than it did, though their
mentions stay firsthand. One who saw more is still a source.

Its date and its citations still count against those that cite it, so a witness that draws on a
later document through it isn't "Documented at the time". CONFLICTS shows why, as in "witness
indirectly cites book, which was written later."

## How far it's checked

The proofs cover every run that finishes, with three gaps that all the rules below share. These are
only tested:
- Reading the options and the dossier, which includes looking up the cited ids and refusing a comma
  in a country.
- Deciding which spellings are one name, or one country. To the proofs, a country of origin that
  wasn't recognized is abroad.
- Printing what was found, except for a spell's count of sources.

**Setting aside.** Proved:
- `--without` is refused exactly when an id isn't in the dossier. Otherwise just the named documents
  are set aside, and no date, citation or origin changes.
- The evidence that's left is exactly the other documents' mentions, in the same order. What's taken
  out of it is kept, and no mention is made up.
- No mention of a set-aside document is behind a spell or a verdict.

Only tested: that SET ASIDE prints all that was taken out, and who cites it, what DOCUMENTS leaves
out, which late citations are reported, and that the other conflicts are as if those documents said
nothing. Below, a "mention" is one that isn't set aside.

**Sources.** Proved:
- Every chain of citations is followed to its end, and none is made up. Below, "cites" includes
  citing through others.
- A spell's line says "1 independent source" if each of its mentions is in one letter, or is hearsay
  that cites it, or is a witness's that cites it and adds no dates to one of its firsthand mentions.
  That one has to be in the spell, or be set aside and of the same name and role. For hearsay, the
  letter may be lost.
- The sources that a spell's line counts are independent: no two are in one document, neither is
  hearsay that cites the other, and they aren't both hearsay that cites a third.

Only tested: that the count isn't too low, that a vague copy goes in its original's spell, that
copies change no spell, that a copy's own date makes it no source, and that a witness who only
repeats another isn't counted in a spell that has other sources too. In the last rule above, and for
"corroborated", any two witnesses in different documents are independent.

**A copy's dates.** Spells and conflicts don't cut a copy's dates short at its own document's date,
and the rules about them below are of the dates as they read them. Proved: they read the same
mentions, and take one's dates as less exact only if it cites a mention that says as much of the
time. Only tested: that they do so for just the copies.

**Spells and gaps.** Proved:
- Each mention is in a spell for each name that it's evidence for, with a source or as a repeat. A
  spell has no other mentions, so no loan or location is behind a spell of ownership, and no
  location behind one of custody. The deals that are listed apart are exactly those that are
  evidence for no name.
- Each day of a spell is one that a mention of that name could include. A vague mention adds no days
  if a more exact one for that name says all that it does, so a bare 1931 can't bridge 1931-01 and
  1931-12.
- Joining two periods adds only the time between ends that could be the same day, as when 1920..1931
  and 1931..1940 become 1920..1940.
- A day that no spell could include is in a gap, a day that one must include isn't, and the timeline
  drops no spell.
- Spells are sorted by date, wherever the dates settle their order. That they stay in order once
  they're put between the gaps is only tested.

Only tested: that periods which meet do join, that someone else's turn keeps them apart, that one
name's vague date bridges no gap beside another's exact one, which gaps a spell is printed between,
the note on how it was acquired, that loans leave the whole ownership section the same, and that
locations leave both it and custody the same. Checked on every run: no spell is without a document.

**What a researcher quotes.** Proved:
- No date is found to be firsthand unless a witness speaks for it, or corroborated unless two
  independent sources do.
- A day of a spell is firsthand whenever one of its witnesses speaks for it, and corroborated
  whenever two of the sources that were counted do. A repeat isn't one of those, even for dates that
  it adds.
- No mention runs past its document's date, as the earliest record and a verdict read it.
- The earliest firsthand records are exactly those whose documents' dates aren't certainly after
  another firsthand record's.
- A mention is an oldest claim exactly when it certainly begins before all that those records tell
  of, and no other mention certainly begins earlier. Every witness wrote after such a claim begins.

**Before a cutoff.** Proved:
- The verdict is the first in the table that has any mentions, and its mentions are exactly those.
  It's "Not shown" exactly when none is early.
- It's never "Documented at the time" unless a witness, writing before the cutoff, had it abroad
  later than anyone has it in a country of origin.
- No hearsay is behind "Documented at the time" or "Recalled later".
- The last mentions in a country of origin are exactly those that no other certainly ends after.
- The owners since the cutoff leave out just the spells that certainly ended before it, and hide no
  day of a gap from the cutoff on.

Only tested: the verdict's count of sources, the owners' order, that earlier gaps are left out, and
that the cutoff changes nothing else.

**Conflicts.** Proved: two spells are found to overlap exactly when their names differ and each
certainly began before the other ended. If two mentions of owners, of holders or of locations
overlap in that way, a pair of spells is found that names both. Two owners "in 1931", or on one day,
don't overlap, since it may have changed hands. The other conflicts, including those with someone
unnamed, are only tested.

**The tests** generate dossiers with undated documents, unnamed sides, dates cut short by their
document's own, and citations in circles. They read the reports back, and compare the counts of
sources, the gaps, what's firsthand or corroborated, the overlaps, what conflicts quote and the
oldest claim with a plain model. They also add ten catalogs, which copy through each other and
through lost notes, and blur what they copy. Other dossiers are written from a true history of
sales, and must show no conflict. Small, tangled ones compare the doubts about loans, about owning
it out of turn and about rival sales with a plain model. Line breaks are tested in drawn mixtures. A
cutoff's two sections are compared with a plain model, and locations with the same mentions given as
holders. A report with documents set aside is compared with that of a dossier in which they say
nothing, and its sources and late citations with a plain model. Copies of one letter are drawn with
every marking and date, doubted loans are retold as longer ones, and names and countries are retyped
in other cases and with invisible marks.
