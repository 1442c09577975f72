// Decides which spellings are one name, or one country.
import unicode

pub fn single_spaced(text: Str) -> Text { unicode.words(text).list().join(" ") }

// Text that's pasted from a page or a PDF brings marks that the researcher can't see.
pub fn visible(text: Str) -> Text {
  parts = unicode.split_where(
    text,
    c => unicode.is_default_ignorable(c) or unicode.category(c) == :format,
  )
  single_spaced(parts.join(""))
}

// Turkish pairs i with İ and ı with I, where other languages pair i with I, so all four are one.
fn key_of(name: Str) -> Text {
  unicode.nfd(unicode.name_key(name)).replace("ı", "i").replace("i\u{307}", "i")
}

// The first spelling of each name, so that case and spacing don't make one person into two.
pub type Spellings { by_key: Map<Text, Text> }

pub fn Spellings.new() -> Spellings { Spellings { by_key: Map() } }

// How a name was first spelled, which is as it's given here if it's new.
pub fn Spellings.first_of(edit self, name: Str) -> Text {
  @by_key.get_or_insert(key_of(name), name)
}
