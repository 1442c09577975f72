// Finds documents that cite a later one, and so can't have been written when they say they were.
import ./dossier { DocumentIndex, Dossier }

pub data LateCitation { citing: DocumentIndex, cited: DocumentIndex }

// The later documents that one cites, directly or through others that could be of its own date. A
// document that's certainly older answers for its own citations, unless it's set aside.
fn later_documents(dossier: Dossier, citing: DocumentIndex) -> List<DocumentIndex> {
  written = dossier.documents[citing].written else return []
  var later = List<DocumentIndex>(), waiting: List<DocumentIndex> = [citing]
  var is_seen = List.filled(dossier.documents.size, false)
  while waiting.pop() is some(via) {
    for cited in dossier.documents[via].cites {
      if replace(edit is_seen[cited], true) { continue }
      match dossier.documents[cited].written {
        some(date) if written.is_before(date) => later.push(cited)
        some(date) if date.is_before(written) and not dossier.is_set_aside(cited) => {}
        else => waiting.push(cited)
      }
    }
  }

  later
}

pub fn find(dossier: Dossier) -> List<LateCitation> {
  var found = List<LateCitation>()
  for citing in 0..dossier.documents.size {
    if dossier.is_set_aside(citing) { continue }
    for cited in later_documents(dossier, citing) { found.push(LateCitation { citing, cited }) }
  }

  found
}
