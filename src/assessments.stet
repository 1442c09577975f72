// Says how much of a spell is firsthand, and how much is corroborated. Researchers quote these, so
// they must never overstate.
import ./coverage { speak_for }
import ./dates { Date, Period }
import ./dossier { Dossier }
import ./events { Role }
import ./sources { Support }
import ./spells { Spell }

// How much of a spell has some quality.
pub type Extent = nowhere | throughout | only_for(List<Period>)

pub data Assessment { support: Support, firsthand: Extent, corroborated: Extent }

// Whether a reader would take it that the quality holds at that date.
spec fn Extent.speaks_for(self, spell: Spell, date: Date) -> Bool {
  match self {
    :nowhere => false
    :throughout => spell.period.speaks_for(date)
    :only_for(parts) => speak_for(parts, date)
  }
}

fn extent(parts: [Period], spell: Spell) -> Extent {
  claim every date: Date {
    if result.speaks_for(spell, date) { speak_for(parts, date) }
  }

  claim every date: Date {
    if spell.period.speaks_for(date) and speak_for(parts, date) { result.speaks_for(spell, date) }
  }

  if parts.is_empty() { return :nowhere }
  if parts.any(period => period.implies(spell.period)) { :throughout } else { :only_for(parts) }
}

pub fn assess(dossier: Dossier, role: Role, spell: Spell) -> Assessment {
  // Neither extent overstates.
  claim every date: Date {
    if result.firsthand.speaks_for(spell, date) { sources.is_witnessed(spell.mentions, date) }
  }

  claim every date: Date {
    if result.corroborated.speaks_for(spell, date) {
      sources.is_corroborated(dossier, spell.mentions, date)
    }
  }

  // Nor does either leave out a day of the spell that has earned it.
  claim every day: Date {
    if day.is_day() and spell.period.speaks_for(day) {
      (result.firsthand.speaks_for(spell, day) or not sources.is_witnessed(spell.mentions, day))
        and (result.corroborated.speaks_for(spell, day)
          or not result.support.two_speak_for(day, result.support.sources.size))
    }
  }

  support = sources.weigh(dossier, spell.mentions, dossier.aside_about(spell.name, role))
  prove every date: Date {
    if support.two_speak_for(date, support.sources.size) {
      sources.is_corroborated(dossier, spell.mentions, date)
    }
  } by {
    sources.two_sources_corroborate(dossier, spell.mentions, support, date)
  }

  firsthand = extent(sources.witnessed_periods(spell.mentions), spell)
  corroborated = extent(support.corroborated(), spell)
  Assessment { support, firsthand, corroborated }
}

pub fn Extent.label(self, quality: Str) -> Text {
  match self {
    :nowhere => "not {quality}"
    :throughout => "{quality} throughout"
    :only_for(parts) => "{quality} only for {parts.map(period => period.label()).join(", ")}"
  }
}
