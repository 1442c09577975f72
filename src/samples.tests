// Dossiers for the tests of other modules.
import ./dossier { Dossier }

// A dossier with these lines, in which "; " also ends a line.
pub fn dossier_of(text: Str) -> Dossier {
  Dossier.parse("object: Head\n{text.replace("; ", "\n")}")
}
