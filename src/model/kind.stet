// A kind of job that trainees have to learn, such as hot oiling a well.
import unicode
import server/store

pub type KindName = Text
  where not it.is_blank() and it.char_count() <= 60, "Enter a name of up to 60 characters."

pub type Notes = Text where it.char_count() <= 1_000, "Keep this to 1,000 characters."

pub data Kind { name: KindName, about: Notes = "" }

pub data KindIndexes { name: store.Index<Text> }

pub KindIndexes is store.Indexes<Text, Kind> {
  fn add_keys(edit self, _id: Text, kind: Kind) { @name.add_unique(unicode.name_key(kind.name)) }
}
