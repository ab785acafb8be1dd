// The file that takes the agreements to a colleague. It has no story.
import json { Json }
import ./agreements { Agreements }
import ./letters { is_group, is_spelling }
import ./names { read_entries }

// No field has a default, so that some other JSON isn't taken for an empty set of agreements.
pub data AgreementsFile { agreements: Agreements, groups: List<Text>, exempt: List<Text> }
pub AgreementsFile is Json { is_saved = true }

pub fn AgreementsFile.text(self) -> Text { json.pretty(json.encode(self)) + "\n" }

// Returns none if any of it can't be read.
pub fn read_agreements_file(text: Str) -> AgreementsFile? {
  file = json.decode_strict<AgreementsFile>(text) catch _ { return none }
  is_sound = file.agreements.rules.all(rule => rule.has_two_forms() and rule.has_clear_neighbors())
    and file.agreements.words.all((pasted, ours) => is_spelling(pasted) and is_spelling(ours))
    and file.groups.all(group => is_group(group) and is_spelling(group))
  if not is_sound { return none }
  exempt = file.exempt.flat_map(entry => read_entries(entry, file.groups))
  AgreementsFile { ..file, groups: Set.of(file.groups).keys(), exempt }
}
