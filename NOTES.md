# Notes

## Rules that must always hold
Rules 5, 9 and 11 are about what's said by the documents that aren't set aside.

1. Documents that only repeat one letter are one source, however they're dated, and even if it's set
   aside. Hearsay that cites it only repeats it, and so does a witness who cites it and saw no more
   than it did. One who cites a lost or secondhand letter saw more than it's known to have, and is a
   source.
2. A loan never changes the owner.
3. A gap is never filled by assuming that the last owner, or holder, kept the object.
4. Every spell lists the documents behind it, and no mention is left out.
5. If two people are said to own it, or to hold it, at once, I'm told, and neither is dropped.
6. Neither hearsay nor a later recollection makes the earliest firsthand record look older.
7. No day is called firsthand unless a witness certainly speaks for it, or corroborated unless two
   independent sources do.
8. No conflict quotes a document for dates that it doesn't give.
9. If someone is said to have lent it from a time when it was certainly another's, with no record
   that they had it then, I'm told, however long the loan ran.
10. The same lines give the same history, whichever breaks end them.
11. It's never "Documented at the time" unless a witness, writing before the cutoff, had it abroad
    later than anyone has it in a country of origin.
12. Hearsay, however often it's repeated, never earns more than "Hearsay only".
13. Locations and the cutoff change no spell or gap of ownership or custody.
14. Nothing that a set-aside document says is evidence for a spell or a verdict, and all of it is
    listed under SET ASIDE. It may only serve to tell who copied it.
15. Adding a longer account of a doubted loan never removes the doubt, unless the lender is recorded
    as having it when that one began.

## Other rules
- A lender isn't taken to be the owner, since a dealer can lend what a client owns. If a credit line
  shows ownership too, the researcher enters that as a mention of its own.
- A purchase and a later sale by one person don't document the years between. Those years are a gap
  until a document speaks of them.
- A record is firsthand only if the researcher marks it so, since a document that cites nothing may
  still be hearsay. It counts from when it was written, and not from the date that it recalls.
- Witnesses to 1920..1931 and to 1931..1940 make one spell, but it's "firsthand only for" those two
  periods, since neither need speak for June 1931. The same goes for "corroborated".
- Only a year, a month or a day is read as a date, and not "the 1960s" or "about 1930".
- A document can't speak for a time after it was written. Such a mention is refused, even the agreed
  end of a loan, and "1931" in a letter of March 1931 means no later than March, though it's still
  printed as "1931". A copy's dates aren't cut short partway through its original's, unless the copy
  is a witness and the original is hearsay. If the original is set aside, the copy's own date counts
  again for spells and conflicts, but not for telling that it's a copy.
- A copy's own date always counts for a cutoff and for the earliest record. So a review of
  1970-06-12 that repeats a catalog's "1970" has it abroad before 1970-11-14.
- A name is printed as it was first spelled, less its invisible characters, which stay in an id, a
  title or the object's name. Joint owners have to be entered under one name. "J.P. Morgan" and
  "J. P. Morgan" are two names, and can conflict, since ignoring all spaces would join Ann Aross and
  Anna Ross.
- Countries are matched as names are, but apart from them. So `location: ITALY` doesn't change
  how `owner: Italy` is printed.
- Only "," is refused in a country. "Italy and Greece" and "Italy; Greece" are each one country.
- Periods join if their ends could be the same day, or are consecutive days. So 1920..1931 joins
  1931..1940, unless someone else had a turn in 1931, but it leaves a gap before 1932..1940.
  An unnamed buyer or borrower has a turn too, and a buyer's turn follows the seller's.
- An exact date absorbs a vague one. A vague mention that suits several spells is listed under one:
  its original's if it's a copy, or else the best match, or else the first.
- A copy cites its original, directly or not, and says no more than it does: "1931 owner: Bo" copies
  a sale to Bo in 1931. Secondhand copies change no spell, gap or count of sources.
- In a conflict, a mention that says no more than another is taken to tell of the same event, whether
  or not it cites it. So "sale: Ana -> ?" beside "sale: Ana -> Bo" isn't a second sale.
- Two at once are quoted by the mentions that could share a day with the other's time. If those
  alone would read as a handover, the mentions that they join are quoted too.
- Owning it after parting with it, or before acquiring it, quotes a mention of an owner only if its
  own dates could include a later day than the parting, or an earlier one than the acquiring.
- A sale isn't doubted just because every day that it could mean fails, each for its own reason.
  "1931 sale: Ana -> Bo", with Bo the owner in 1931-03 and Ana in 1931-09, raises no conflict.
- A circle of sales within one year is doubted. If Ana sells to Bo, Bo to Cy and Cy to Ana, all "in
  1931", she's taken to have bought and then sold, so owning it in 1940 is a conflict. So may be a
  second sale between the same two, as "1931" is taken for that of 1931-03.
- A loan is doubted if someone else could have owned it during the loan, and no mention could have
  the lender owning or holding it during the loan, or certainly has them holding it the day before.
  So with no record of Bo, his loan from 1931 is doubted beside Ana's 1920..1931. The rows are the
  loan, and the mentions of an owner that could share a day with it.
- Any other loan is doubted if someone else's spell of ownership certainly began before its first
  date and ended after it, and no mention could have the lender owning or holding it on a day that
  the first date could mean, or certainly has them holding it the day before. The rows are the loan,
  and the mentions of an owner that could include its first date. A spell that begins or ends on
  that very day isn't enough, since it may have changed hands that day.
- A loan counts as a longer one between the same two only if that one is doubted, or if a mention
  could have the lender owning or holding it on that one's first date, or certainly holding it the
  day before. Otherwise it's judged by its own dates. One that's only more exact isn't longer, so
  "1930" still counts as 1930-03..1930-09.
- In both rules for loans, "the day before" takes two exact days. Custody until 1964, or even until
  1964-12-31, doesn't excuse a loan from 1965.
- To tell whether one witness saw more than another, each one's periods are joined as a spell's are,
  but without regard to anyone else's turn. So a witness to 1920..1940 isn't a source if it cites
  one to 1920..1931 and 1931..1940, though it alone speaks for June 1931. Nor is a copy of
  1920..1940 said to add dates to those.
- Witnesses also share a document that isn't set aside, if each of their mentions is within what it
  saw and they aren't listed as its repeats. So the copies of a letter that's only "Recalled later"
  are one source for "Documented at the time". In a verdict, what it saw is all its time abroad.
- Of documents that cite each other in a circle, a witness is the original, or else the oldest.
- A document counts as at most one source for a spell. If it's a witness to part of the spell, its
  hearsay about the rest corroborates nothing.
- If dates can't settle which firsthand record is the earliest, all that could be are printed. Any
  claim that reaches further back than theirs is not a record of that time, and the oldest is shown.
  A claim's time is when it begins, so 1910..1931 is listed even beside a letter written in 1931.
- Every mention in a country of origin tells against the earlier ones abroad, even one after the
  cutoff, or a vague copy of an exact one. So a loan back to Italy in 1990 makes 1930 "Contested".
- A document isn't reported for a later one that it reaches through a certainly older one, which
  answers for that itself, unless the older one is set aside.
- A set-aside document may still give a name its first spelling, and an `origin` line under it still
  counts. If it cites itself, it's in its own "Cited by".
- `--without` takes one id, spelled exactly. Of several that aren't in the dossier, the first is named.
- A line ends with LF, CR LF, a lone CR, a vertical tab, a form feed, U+0085, U+2028 or U+2029. Each
  is one break, and counts toward a mistake's line number.
- A citation of a document that isn't in the dossier is refused. Only one mistake is reported a run.
