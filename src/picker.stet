// Chooses a station or a satellite by part of its name.
import idmap { Id, NamedIdMap }
import text_search
import unicode
import extra/fuzzy

pub type Picker<T> {
  // These three are in step, and sorted by name.
  names: List<Text>,
  keys: List<Text>,
  ids: List<Id<T>>,
  pub readonly typed: Text = "",
  // Positions in `names`, with the best match first.
  matches: List<Size>,
  pub readonly row: Size = 0,
  // This goes up with each new search, which tells it from an earlier one that had the same text.
  pub readonly search_number: Int = 0,
}

pub fn Picker.new<T>(items: NamedIdMap<Text, T>) -> Picker<T> {
  ids = items.by_id.ids().sorted_by(id => items.name_of(id)[..])
  names: List<Text> = ids.map(id => items.name_of(id))
  keys = names.map(name => search_key(name))
  Picker { matches: best_matches(names, keys, ""), names, keys, ids }
}

pub fn Picker.size(self) -> Size { @names.size }

pub fn Picker.match_count(self) -> Size { @matches.size }

pub fn Picker.id_at(self, row: Size) -> Id<T> { @ids[@matches[row]] }

pub fn Picker.name_at(self, row: Size) -> Str { @names[@matches[row]] }

// Returns the byte offsets of the characters in this row's name that match what's typed.
pub fn Picker.matched_offsets(self, row: Size) -> List<Size> {
  // For each byte of the name's key, `origins` has the offset of the character that it came from.
  var key = "", origins = List<Size>()
  for (offset, letter) in unicode.char_indices(@name_at(row)) {
    key.add(search_key("{letter}"))
    origins.grow_to(key.size, offset)
  }

  fuzzy.query(search_key(unicode.trim(@typed))).match_offsets(key).map(at => origins[at])
}

// Returns none if nothing matches.
pub fn Picker.selected(self) -> Id<T>? {
  if @matches.is_empty() { none } else { @id_at(@row) }
}

pub fn Picker.select_row(edit self, row: Size) {
  require row < @match_count() or row == 0

  @row = row
}

// Selects the best match, unless the text is what was already typed.
pub fn Picker.search(edit self, typed: Str) {
  if typed == @typed { return }
  @typed = typed
  @matches = best_matches(@names, @keys, typed)
  @row = 0
}

// Selects the best match, whatever was typed or selected before.
pub fn Picker.start_search(edit self, typed: Str) {
  @search(typed)
  @row = 0
  @search_number += 1
}

// Lists every name again, and selects this one.
pub fn Picker.jump_to(edit self, id: Id<T>) {
  @search("")
  @row = @matches.find_where(at => @ids[at] == id) else panic("the picker has every id")
}

// Lists every name again, and keeps the selection.
pub fn Picker.clear_search(edit self) {
  if @selected() is some(id) { @jump_to(id) } else { @search("") }
}

// The fuzzy score can't tell "Site 1 2" from "Site 2 1", since it matches each word on its own. So
// it only orders the names that are equally close to the text as it was typed.
fn best_matches(names: [Text], keys: [Text], typed: Str) -> List<Size> {
  text = unicode.nfc(unicode.trim(typed))  // as the names in the file are
  key = search_key(text)
  var matches = fuzzy.query(key).best_match_indexes(keys, keys.size)
  matches.sort_by_int(at => Int(closeness(names[at], keys[at], text, key)))
  matches
}

// The closest comes first.
type Closeness = exact | whole | part | scattered

fn closeness(name: Str, name_key: Str, typed: Str, typed_key: Str) -> Closeness {
  if name == typed { return :exact }
  if name_key == typed_key { return :whole }
  if name_key.contains(typed_key) { :part } else { :scattered }
}

// Names and what's typed are both searched in this form, which has no case or accents, and has "ss"
// for "ß". `fold_full` is for the rare capitals that `fold` leaves out.
fn search_key(text: Str) -> Text { text_search.fold(unicode.fold_full(text)) }
