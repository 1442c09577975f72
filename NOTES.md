# Notes

## Rules that must always hold
Rules 5, 8 and 10 are about what's said by the documents that aren't set aside.

1. Documents that only repeat one letter are one source, however they're dated, and even if it's set
   aside. Hearsay that cites it only repeats it, and so does a witness who cites it and saw no more
   than it did. A witness who cites a lost or secondhand letter saw more than it's known to have,
   and is a source.
2. A loan never changes the owner. Locations and a cutoff change no spell or gap of ownership or
   custody.
3. A gap is never filled by assuming that the last owner, or holder, kept the object.
4. Every spell lists the documents behind it, and no mention is left out.
5. If two people are said to own it, or to hold it, at once, I'm told, and neither is dropped.
6. No day is called firsthand unless a witness certainly speaks for it, or corroborated unless two
   independent sources do. Neither hearsay nor a later recollection makes the earliest firsthand
   record look older.
7. No conflict quotes a document for dates that it doesn't give.
8. If someone is said to have lent it from a time when it was certainly another's, with no record
   that they had it then, I'm told, however long the loan ran. Adding a longer account of a doubted
   loan never removes the doubt, unless the lender is recorded as having it when that one began.
9. The same lines give the same history, whichever breaks end them.
10. It's never "Documented at the time" unless a witness, writing before the cutoff, had it abroad
    later than anyone has it in a country of origin. Hearsay, however often it's repeated, never
    earns more than "Hearsay only".
11. Nothing that a set-aside document says is evidence for a spell or a verdict, and all of it is
    listed under SET ASIDE. It may only serve to tell who copied it.

## Other rules

### Reading a dossier
- A line ends with LF, CR LF, a lone CR, a vertical tab, a form feed, U+0085, U+2028 or U+2029. Each
  is one break, and counts toward a mistake's line number.
- Only one mistake is reported a run. Two documents with one id are refused, and so are a citation
  of one that isn't in the dossier and a date such as "the 1960s".
- A document can't speak for a time after it was written. Such a mention is refused, even the agreed
  end of a loan. "1931" in a letter of March 1931 means no later than March, but is printed as
  "1931".
- A name is printed as it was first spelled, even in a set-aside document, less its invisible
  characters. Those stay in an id, a title or the object's name. Countries are matched apart from
  names, so `location: ITALY` doesn't change how `owner: Italy` is printed.
- Joint owners have to be entered under one name, and "Italy and Greece" is one country. "J.P.
  Morgan" and "J. P. Morgan" are two names, since ignoring all spaces would join Ann Aross and Anna
  Ross.
- `--without` takes one id, spelled exactly, and names the first that's unknown. An `origin` line
  under a set-aside document still counts. If the document cites itself, it's in its own "Cited by".

### Spells
- A lender isn't taken to be the owner, since a dealer can lend what a client owns. A purchase and a
  later sale by one person don't document the years between.
- Periods join if their ends could be the same day, or are consecutive days. So 1920..1931 leaves a
  gap before 1932..1940, but joins 1931..1940 unless someone else had a turn in 1931. An unnamed
  buyer or borrower has a turn too, and a buyer's turn follows the seller's.
- Joining makes no day firsthand. Witnesses to 1920..1931 and to 1931..1940 make a spell "firsthand
  only for" those two periods, since neither need speak for June 1931. So it is with "corroborated".
- An exact date absorbs a vague one. A vague mention that suits several spells is listed under one:
  its original's if it's a copy, or else the best match, or else the first.

### Copies and sources
- A copy cites its original, directly or not, and says no more than it does: "1931 owner: Bo" copies
  a sale to Bo in 1931. Secondhand copies change no spell, gap or count of sources.
- Giving an original's own dates never adds to them. So in spells, sources and conflicts, a copy's
  dates aren't cut short partway through its original's, unless the copy is a witness and the
  original is hearsay. If the original is set aside, they're cut short again for spells and
  conflicts, but not for telling that it's a copy.
- A copy's own date always counts for a cutoff and for the earliest record. So a review of
  1970-06-12 that repeats a catalog's "1970" has it abroad before 1970-11-14.
- To tell whether one witness saw more than another, each one's periods are joined as a spell's are,
  but without regard to anyone else's turn. So a mention of 1920..1940 that cites a witness to
  1920..1931 and 1931..1940 is no source, and adds no dates.
- Witnesses who aren't listed as a document's repeats still share it, if each of their mentions is
  within what it saw. In a verdict, that's all its time abroad, so the copies of a letter that's
  only "Recalled later" are one source for "Documented at the time".
- Of documents that cite each other in a circle, a witness is the original, or else the oldest.
- A document counts as at most one source for a spell. If it's a witness to part of the spell, its
  hearsay about the rest corroborates nothing.

### The earliest record
- A firsthand record counts from when it was written, and not from the date that it recalls. If
  dates can't settle which is the earliest, all that could be are printed.
- The oldest claim is shown if it reaches further back than theirs. A claim's time is when it
  begins, so 1910..1931 is listed even beside a letter that was written in 1931.

### Conflicts
- A mention that says no more than another is taken to tell of the same event, whether or not it
  cites it. So "sale: Ana -> ?" beside "sale: Ana -> Bo" isn't a second sale.
- A conflict quotes the mentions that could have a part in it:
  - For two at once, they could share a day with the other's time. If those alone would read as a
    handover, the mentions that they join are quoted too.
  - Against a parting, an owner's own dates could include a later day, and against an acquiring, an
    earlier one.
  - Against a loan, they could share a day with it, or with its first date if only that is doubted.
- A sale isn't doubted just because every day that it could mean fails, each for its own reason, as
  "1931 sale: Ana -> Bo" does with Bo the owner in 1931-03 and Ana in 1931-09.
- A circle of sales within one year is doubted. If Ana sells to Bo, Bo to Cy and Cy to Ana, all "in
  1931", she's taken to have bought and then sold, so owning it in 1940 is a conflict. So may be a
  second sale between the same two, as "1931" is taken for that of 1931-03.
- A document isn't reported for a later one that it reaches through a certainly older one, which
  answers for that itself, unless the older one is set aside.

### Doubted loans
- A lender *could have had it* at some time if a mention could have them owning or holding it then,
  or certainly has them holding it the day before. That takes two exact days, so custody until
  1964-12-31 doesn't excuse a loan from 1965. A loan to them that's within a longer one adds
  nothing.
- A loan is doubted if someone else could have owned it during the loan, and the lender couldn't
  have had it then. So with no record of Bo, his loan from 1931 is doubted beside Ana's 1920..1931.
- Any other loan is doubted if the lender couldn't have had it on its first date, and someone else's
  spell of ownership certainly began before that date and ended after it. So such a loan that begins
  in a gap, or on the first or last day of another's spell, passes even if it runs through that
  spell.
- A loan counts as a longer one between the same two only if that one is doubted, or the lender
  could have had it on that one's first date. Otherwise it's judged by its own dates. One that's
  only more exact isn't longer, so "1930" still counts as 1930-03..1930-09.
