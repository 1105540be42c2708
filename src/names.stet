// Keeps one person's history lines from reading as another's. Everyone who has been let in or
// invited has an original name, which the history shows, and which nobody else may take.
import calls
import unicode
import ./account { name_of }
import ./state { State }

// As in "Sam", or "Pat R. (formerly Sam)".
pub fn in_history(db: State, id: Str) -> Text { with_original(db, id, name_of(db, id)) }

fn with_original(db: State, id: Str, name: Str) -> Text {
  original = db.original_names.get(id) else return name
  if name == original or key_of(name) == key_of(original) { return name }
  "{name} (formerly {original})"
}

// Makes their present name their original one, unless they already have one.
pub fn keep_as_original(edit db: State, id: Str) {
  if db.original_names.has(id) { return }
  db.original_names.insert(id, db.names.get(id) else panic("every account is given a name"))
}

// Don't call this for a visitor's or a newcomer's own choice, or they'd learn who works here.
pub fn check_is_free(db: State, id: Str, name: Str, field: Str? = none) {
  if is_anothers(db, id, name) { fail calls.invalid("That name is taken.", field: field) }
}

// Whether it's the present or original name of someone else who has been let in or invited, or
// would read just as they do in the history, since "(formerly Sam)" can be typed into a name too.
pub fn is_anothers(db: State, id: Str, name: Str) -> Bool {
  (wanted, shown) = (key_of(name), key_of(with_original(db, id, name)))
  db.original_names.all().to_list().any(((other_id, original)) => {
    other_id != id
      and (key_of(original) == wanted
        or key_of(name_of(db, other_id)) == wanted
        or key_of(in_history(db, other_id)) == shown)
  })
}

// Names that differ only in case or in extra spaces are the same name.
fn key_of(name: Str) -> Text { unicode.name_key(unicode.words(name).join(" ")) }
