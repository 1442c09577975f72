// Judges whether the object is shown to have been out of its country of origin before a cutoff.
// It goes by each mention's own period, since even a copy shows what was known when it was written.
import ./dates { Date, Period }
import ./dossier { DocumentIndex, Dossier, Mention, each_alone }
import ./sources { Support }

// What a mention that has it abroad before the cutoff is worth, the best first.
pub table Grade | label: Str {
  documented    | "Documented at the time"
  recalled      | "Recalled later"
  hearsay       | "Hearsay only"
  contested     | "Contested"
}

// The best grade that any mention earns, and the mentions that earn it.
pub data Verdict { grade: Grade, mentions: List<Mention> }

spec fn is_at_origin(dossier: Dossier, mention: Mention) -> Bool {
  mention.event is :location(country) and dossier.origins.has(country)
}

spec fn is_abroad(dossier: Dossier, mention: Mention) -> Bool {
  mention.event is :location(country) and not dossier.origins.has(country)
}

spec fn is_early(dossier: Dossier, mention: Mention, cutoff: Date) -> Bool {
  is_abroad(dossier, mention) and mention.own_period().start.last < cutoff.first
}

// If the mention ends as early as it can, its last day before the cutoff is later than all at home.
spec fn stands(dossier: Dossier, mention: Mention, cutoff: Date) -> Bool {
  is_early(dossier, mention, cutoff) and every home in dossier.mentions {
    if is_at_origin(dossier, home) {
      home.own_period().end.last < min(mention.own_period().end.first, cutoff.first - 1)
    }
  }
}

spec fn was_written_in_time(dossier: Dossier, document: Int, cutoff: Date) -> Bool {
  dossier.documents.get(document)?.written is some(written)
    and written.last < cutoff.first
    and every cited in 0..dossier.documents.size {
      if dossier.draws_on(document, cited) and dossier.documents[cited].written is some(date) {
        date.first <= written.last
      }
    }
}

// README.md's table of verdicts. A mention may qualify for several, and the first counts.
spec fn qualifies(dossier: Dossier, mention: Mention, cutoff: Date, grade: Grade) -> Bool {
  match grade {
    :documented => mention.is_firsthand
      and stands(dossier, mention, cutoff)
      and was_written_in_time(dossier, mention.document, cutoff)
    :recalled => mention.is_firsthand and stands(dossier, mention, cutoff)
    :hearsay => not mention.is_firsthand and stands(dossier, mention, cutoff)
    :contested => is_early(dossier, mention, cutoff)
  }
}

fn mentions_at_origin(dossier: Dossier) -> List<Mention> {
  dossier.mentions.filter(
    mention => mention.event is :location(country) and dossier.origins.has(country)
  )
}

// Whether a period certainly has a day after one date and before the other. It isn't enough to
// begin before the cutoff and end after the return, since the return may be after the cutoff.
fn has_day_between(period: Period, after: Date, before: Date) -> Bool {
  period.start.is_before(before) and after.is_before(period.end) and after.last + 1 < before.first
}

// Citing a later document shows that one wasn't written when it says it was.
fn is_of_the_time(dossier: Dossier, document: DocumentIndex, cutoff: Date) -> Bool {
  claim result == was_written_in_time(dossier, document, cutoff)

  written = dossier.documents[document].written else return false
  if not written.is_before(cutoff) { return false }
  for cited, other in dossier.documents {
    if dossier.leads_to(document, cited)
        and other.written is some(date)
        and written.is_before(date) {
      return false
    }
  }

  true
}

// `last_home` is the date until which it may have been in a country of origin.
fn grade_of(dossier: Dossier, mention: Mention, last_home: Date?, cutoff: Date) -> Grade? {
  :location(country) = mention.event else return none
  if dossier.origins.has(country) or not mention.own_period().start.is_before(cutoff) {
    return none
  }

  if last_home is some(date) and not has_day_between(mention.own_period(), date, cutoff) {
    return :contested
  }

  if not mention.is_firsthand { return :hearsay }
  if is_of_the_time(dossier, mention.document, cutoff) { :documented } else { :recalled }
}

// This is none if no mention certainly has it abroad before the cutoff.
pub fn judge(dossier: Dossier, cutoff: Date) -> Verdict? {
  require not dossier.origins.is_empty()  // Or every country would be abroad.

  // The verdict is the first that has any mentions, and it lists just those.
  claim (result is none)
    == every mention in dossier.mentions { not is_early(dossier, mention, cutoff) }

  claim if result is some(verdict) {
    not verdict.mentions.is_empty() and every mention: Mention {
      verdict.mentions.has(mention)
        == (dossier.mentions.has(mention) and qualifies(dossier, mention, cutoff, verdict.grade))
    }
  }

  claim if result is some(verdict) {
    every mention in dossier.mentions {
      if qualifies(dossier, mention, cutoff, :documented) {
        verdict.grade is :documented
      } else if qualifies(dossier, mention, cutoff, :recalled) {
        verdict.grade is :documented | :recalled
      } else if qualifies(dossier, mention, cutoff, :hearsay) {
        verdict.grade is not :contested
      }
    }
  }

  // Hearsay, however often it's repeated, earns no more than "Hearsay only".
  claim if result is some(verdict) and verdict.grade is :documented | :recalled {
    every witness in verdict.mentions { witness.is_firsthand and is_abroad(dossier, witness) }
  }

  // No set-aside document is behind a verdict.
  claim if result is some(verdict) {
    every mention in verdict.mentions { not dossier.is_set_aside(mention.document) }
  }

  at_origin = mentions_at_origin(dossier)
  last_home = at_origin.max_by(mention => mention.own_period().end.last)?.own_period().end
  for grade in Grade.all {
    mentions =
      dossier.mentions.filter(mention => grade_of(dossier, mention, last_home, cutoff) == grade)
    if not mentions.is_empty() { return Verdict { grade, mentions } }
  }

  none
}

// Traces a verdict's mentions to their sources. Its witnesses may have copied anything that's said
// of a time abroad, even if that's set aside or earns another grade.
pub fn Verdict.support(self, dossier: Dossier) -> Support {
  said_abroad = (dossier.mentions + dossier.mentions_aside).filter(
    mention => mention.event is :location(country) and not dossier.origins.has(country)
  )
  sources.weigh(dossier, each_alone(@mentions), each_alone(said_abroad))
}

// The mentions in a country of origin that no other such mention certainly ends after.
pub fn last_at_origin(dossier: Dossier) -> List<Mention> {
  claim every mention: Mention {
    result.has(mention)
      == (dossier.mentions.has(mention)
        and is_at_origin(dossier, mention)
        and every other in dossier.mentions {
          if is_at_origin(dossier, other) {
            other.own_period().end.first <= mention.own_period().end.last
          }
        })
  }

  at_origin = mentions_at_origin(dossier)
  latest = at_origin.max_by(mention => mention.own_period().end.first) else return []
  at_origin.filter(mention => not mention.own_period().end.is_before(latest.own_period().end))
}

// A mention that's "Documented at the time" is that of a witness who wrote before the cutoff.
// Whichever day it ends on, that day is before the cutoff, and after anyone has it at home.
pub proof fn documented_means_witnessed(
  dossier: Dossier,
  cutoff: Date,
  witness: Mention,
  day: Int,
) {
  require not dossier.origins.is_empty()
  require witness.own_period().end.first <= day <= witness.own_period().end.last

  claim if judge(dossier, cutoff) is some(verdict)
      and verdict.grade == :documented
      and verdict.mentions.has(witness) {
    dossier.mentions.has(witness)
      and witness.is_firsthand
      and is_abroad(dossier, witness)
      and dossier.documents[witness.document].written is some(written)
      and written.last < cutoff.first
      and day < cutoff.first
      and every home in dossier.mentions {
        if is_at_origin(dossier, home) { home.own_period().end.last < day }
      }
  }
}
