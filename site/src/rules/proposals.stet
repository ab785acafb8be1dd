// Proposes the agreed spellings for a story that has one version, and makes its shared text. Of the
// choices, only the exempt entries bear on such a story.
import json { Json }
import ./agreed_spelling { agreed_spelling }
import ./agreements { Agreements, Rule }
import ./choices { Choices }
import ./places { Place, SpellingPress, is_spelled, spell_outright }
import ./tokens { Token, apostrophe_in, has_spelling, split_tokens }
import ./writing { joined_text }

// `apostrophe` is the shape to give a new letter.
pub data LoneStory { tokens: List<Token>, groups: List<Text>, apostrophe: Text }

// A press that gives a word a spelling, which is a key. It may be the one that the word has.
pub data Decision { spelling: Text, is_typed: Bool = false }
pub Decision is Json

// Each is under the key that its word was pasted with.
pub type Decisions = Map<Text, Decision>

// `word` and `spelling` are keys, and `was` and `now` show them at the word's first place. `rules`
// are those behind it, and an agreed word has none.
pub data Proposal {
  key word: Text,
  spelling: Text,
  was: Text,
  now: Text,
  places: Int,
  rules: List<Rule>,
}

pub fn read_alone(text: Str, groups: [Text]) -> LoneStory {
  claim result.tokens == split_tokens(text, groups) and result.groups == groups
  claim result.tokens.flat_map(token => token.text.bytes) == text

  tokens = split_tokens(text, groups)
  apostrophe = apostrophe_in(tokens) else "'"
  LoneStory { tokens, groups, apostrophe }
}

pub fn may_change(token: Token, choices: Choices) -> Bool {
  claim if result { token.is_word and not choices.is_exempt(token) }

  has_spelling(token) and not choices.is_exempt(token)
}

// Returns a proposal for each word that the agreements would spell otherwise, pressed or not.
pub fn list_proposals(
  story: LoneStory,
  choices: Choices,
  agreements: Agreements,
) -> List<Proposal> {
  claim every token in story.tokens {
    if may_change(token, choices)
        and agreed_spelling(token.key, agreements, story.groups).spelling != token.key {
      any it in result { it.word == token.key }
    }
  }

  // Each is for a word that isn't exempt, and shows what accepting it would write there.
  claim every it in result {
    agreed_spelling(it.word, agreements, story.groups) returns _
      and it.spelling == agreed_spelling(it.word, agreements, story.groups).spelling
      and it.spelling != it.word
      and any token in story.tokens {
        token.key == it.word
          and may_change(token, choices)
          and it.was == token.text
          and it.now == story.spell(token, Decision { spelling: it.spelling }).text
      }
  }

  var proposals = List<Proposal>()
  for word, places in places_by_word(story, choices) {
    agreed = agreed_spelling(word, agreements, story.groups)
    if agreed.spelling == word { continue }
    proposals.push(Proposal {
      word,
      spelling: agreed.spelling,
      was: places[0].text,
      now: story.spell(places[0], Decision { spelling: agreed.spelling }).text,
      places: places.size,
      rules: agreed.rules,
    })
  }

  proposals
}

pub fn still_open(proposals: [Proposal], decisions: Decisions) -> List<Proposal> {
  claim every it: Proposal {
    result.has(it) == (proposals.has(it) and not decisions.has(it.word))
  }

  proposals.filter(it => not decisions.has(it.word))
}

fn places_by_word(story: LoneStory, choices: Choices) -> Map<Text, List<Token>> {
  claim every token in story.tokens { not may_change(token, choices) or result.has(token.key) }
  claim every word, places in result {
    places.first() is some(it)
      and it.key == word
      and story.tokens.has(it)
      and may_change(it, choices)
  }

  var words = Map<Text, List<Token>>()
  for token in story.tokens {
    if may_change(token, choices) { words.get_or_insert(token.key, []).push(token) }
  }

  words
}

// Gives one place the spelling that was pressed, and keeps its capitals.
fn LoneStory.spell(self, token: Token, decision: Decision) -> Place {
  claim result.token == token and @has_spelled(result, decision.spelling)

  if decision.spelling == token.key { return Place { token, text: token.text } }
  by: SpellingPress = if decision.is_typed { :own_spelling } else { :accepted_proposal }

  // With one version there are no patterns, so the spellings are lined up by their letters alone.
  spell_outright(token, decision.spelling, by, [], @groups, @apostrophe)
}

// Whether the place has that spelling, capitals aside, by exchanging whole letters.
spec fn LoneStory.has_spelled(self, place: Place, spelling: Text) -> Bool {
  if spelling == place.token.key { return place.text == place.token.text }
  is_spelled(place, spelling, @groups, @apostrophe)
}

// Returns the shared text's tokens. The agreements have no say in it.
pub fn settle_alone(story: LoneStory, choices: Choices, decisions: Decisions) -> List<Place> {
  claim result.map(it => it.token) == story.tokens
  claim if decisions.is_empty() {
    result.flat_map(it => it.text.bytes) == story.tokens.flat_map(it => it.text.bytes)
  }

  // A word that has had no press stays exactly as written, and so does an exempt one.
  claim every it in result {
    if choices.is_exempt(it.token) or not decisions.has(it.token.key) { it.text == it.token.text }
  }

  // A press holds at every other place of its word, and gives it just the spelling that was
  // pressed.
  claim every it in result {
    if may_change(it.token, choices) and decisions.get(it.token.key) is some(decision) {
      story.has_spelled(it, decision.spelling)
    } else {
      it.text == it.token.text
    }
  }

  places = story.tokens.map(token => {
    if decisions.get(token.key) is some(decision) and may_change(token, choices) {
      story.spell(token, decision)
    } else {
      Place { token, text: token.text }
    }
  })

  proof if decisions.is_empty() {
    flat_map_same(places, it => it.text.bytes, story.tokens, it => it.text.bytes)
  }

  places
}

pub proof fn nothing_changes_without_a_press(text: Text, groups: [Text], choices: Choices) {
  claim if read_alone(text, groups) returns story
      and settle_alone(story, choices, Map()) returns places {
    joined_text(places, choices, :as_pasted) == text
  }
}

// Returns the first place of each word that a press is in force for.
pub fn pressed_places(places: [Place], choices: Choices, decisions: Decisions) -> List<Place> {
  var first = Map<Text, Place>()
  for it in places {
    if decisions.has(it.token.key) and may_change(it.token, choices) {
      _ = first.get_or_insert(it.token.key, it)
    }
  }

  first.values()
}
