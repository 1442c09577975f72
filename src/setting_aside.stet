// Sets a discredited document's mentions aside, while it still links the documents that cite it.
part of dossier

pub fn Dossier.is_set_aside(self, document: DocumentIndex) -> Bool {
  @documents_aside.has(document)
}

// What the set-aside documents say of a name in a role.
pub fn Dossier.aside_about(self, name: Text, role: Role) -> List<Mention> {
  claim every mention: Mention {
    result.has(mention) == (@mentions_aside.has(mention) and mention.event.shows(name, role))
  }

  @mentions_aside.filter(mention => mention.event.names(role).has(name))
}

pub data UnknownDocument { id: Text }

// Takes these documents' mentions out of the evidence. Each stays in the chains of citations, as a
// lost letter does, or ten catalogs that repeat a forgery would become ten sources.
pub fn Dossier.set_aside(edit self, ids: [Text]) {
  claim fails == any id in ids {
    every document in @documents { document.id != id }
  }

  // Just the documents that are named are set aside, and every chain of citations stays.
  claim if succeeds {
    every index in 0..@documents.size {
      @is_set_aside(index) == ((old self).is_set_aside(index) or ids.has(@documents[index].id))
    }
  }

  claim @documents == old @documents and @origins == old @origins

  // No mention is lost or made up, and the other documents keep theirs.
  claim every mention: Mention {
    (each_alone(@mentions).has(mention) or @mentions_aside.has(mention))
      == (each_alone(old @mentions).has(mention) or (old @mentions_aside).has(mention))
  }

  claim each_alone(@mentions)
    == each_alone(old @mentions).filter(mention => not @is_set_aside(mention.document))

  if ids.is_empty() { return }
  for id in ids {
    if not @documents.any(document => document.id == id) { fail UnknownDocument { id } }
  }

  for index, document in @documents {
    invariant every at in 0..@documents.size {
      @documents_aside.has(at)
        == ((old @documents_aside).has(at) or (at < index and ids.has(@documents[at].id)))
    }

    if ids.has(document.id) { @documents_aside.add(index) }
  }

  // A copy of a set-aside document has only its own date to go by, so copies are found afresh.
  said = each_alone(@mentions)
  @mentions_aside.append(said.filter(mention => @documents_aside.has(mention.document)))
  @mentions = said.filter(mention => not @documents_aside.has(mention.document))
  @mentions = copies.with_originals_dates(self)
}
