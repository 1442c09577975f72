// Dossiers for the tests of other modules.
import ../dossier { Dossier }

// A dossier with these lines, in which "; " also ends a line.
pub fn dossier_of(text: Str) -> Dossier {
  Dossier.parse("object: Head\n{text.replace("; ", "\n")}")
}

// A dossier of one document that makes these mentions at first hand.
pub fn dossier_of_mentions(mentions: Str) -> Dossier {
  dossier_of("document a 2000:; firsthand {mentions.replace("; ", "; firsthand ")}")
}
