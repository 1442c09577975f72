// Judges whether the object is shown to have been out of its country of origin before a cutoff.
import ./dates { Date, Period }
import ./dossier { DocumentIndex, Dossier, Mention }

// What a mention that has it abroad before the cutoff is worth, the best first.
pub table Grade | label: Str {
  documented    | "Documented at the time"
  recalled      | "Recalled later"
  hearsay       | "Hearsay only"
  contested     | "Contested"
}

// The best grade that any mention earns, and the mentions that earn it.
pub data Finding { grade: Grade, mentions: List<Mention> }

fn mentions_at_origin(dossier: Dossier) -> List<Mention> {
  dossier.mentions.filter(
    mention => mention.event is :location(country) and dossier.origins.has(country)
  )
}

// Whether a period certainly has a day after one date and before the other. It isn't enough to
// begin before the cutoff and end after the return, since the return may be after the cutoff.
fn has_day_between(period: Period, after: Date, before: Date) -> Bool {
  period.start.is_before(before) and after.is_before(period.end) and after.last + 1 < before.first
}

// Citing a later document shows that one wasn't written when it says it was.
fn is_of_the_time(dossier: Dossier, document: DocumentIndex, cutoff: Date) -> Bool {
  written = dossier.documents[document].written else return false
  if not written.is_before(cutoff) { return false }
  for cited, other in dossier.documents {
    if dossier.leads_to(document, cited)
        and other.written is some(date)
        and written.is_before(date) {
      return false
    }
  }

  true
}

// `last_home` is the date until which it may have been in a country of origin.
fn grade_of(dossier: Dossier, mention: Mention, last_home: Date?, cutoff: Date) -> Grade? {
  :location(country) = mention.event else return none
  if dossier.origins.has(country) or not mention.period.start.is_before(cutoff) { return none }
  if last_home is some(date) and not has_day_between(mention.period, date, cutoff) {
    return :contested
  }

  if not mention.is_firsthand { return :hearsay }
  if is_of_the_time(dossier, mention.document, cutoff) { :documented } else { :recalled }
}

// This is none if no mention certainly has it abroad before the cutoff.
pub fn judge(dossier: Dossier, cutoff: Date) -> Finding? {
  require not dossier.origins.is_empty()  // Or every country would be abroad.

  at_origin = mentions_at_origin(dossier)
  last_home = at_origin.max_by(mention => mention.period.end.last)?.period.end
  for grade in Grade.all {
    mentions =
      dossier.mentions.filter(mention => grade_of(dossier, mention, last_home, cutoff) == grade)
    if not mentions.is_empty() { return Finding { grade, mentions } }
  }

  none
}

// The mentions in a country of origin that no other such mention certainly ends after.
pub fn last_at_origin(dossier: Dossier) -> List<Mention> {
  at_origin = mentions_at_origin(dossier)
  latest = at_origin.max_by(mention => mention.period.end.first) else return []
  at_origin.filter(mention => not mention.period.end.is_before(latest.period.end))
}
