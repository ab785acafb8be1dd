// The stages that the shared text of a story with two versions goes through, in order. Each has a
// type of its own, so that a function shows which one it needs. Each has a list of places for every
// passage of the comparison, and no stage after the first adds, drops or replaces a token.
import ./places { Place }

// 1. Each passage has the chosen version's words, with the chosen patterns applied to them.
pub data AfterChoices { passages: List<List<Place>> }

// 2. Each word that was spelled two ways has the whole spelling that was pressed for it.
pub data AfterWholeSpellings { passages: List<List<Place>> }

// 3. Two words that were answered to be one have one spelling.
pub data AfterAnswers { passages: List<List<Place>> }

// 4. The starting version's line breaks are back. Only the apostrophes' shape is still to come,
// which is put on as the text is written out.
pub data SettledText { passages: List<List<Place>> }

pub fn all_places(passages: [List<Place>]) -> List<Place> { passages.flat_map(places => places) }
