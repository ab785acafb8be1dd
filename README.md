# Two Spellings, One Reader

A page for teachers who write Quechua by different conventions, such as three vowels or five. It
lines up two versions of a story letter by letter, so that they can settle each recurring
convention once, and discuss the true word differences separately. It's in English and Spanish, has
no server, and keeps its work in the browser.

It's written in Stet, whose pages are experimental. It has only been tried in Chromium.

    stet run --watch    # serves it at http://127.0.0.1:8080 (needs Node 22.15 or later)
    stet test           # runs the tests
    stet prove          # proves the claims
    stet release        # writes the site to site/dist, to be served at the top of a site

## How to use it

1. **Texts.** Paste the two versions, or try a sample. Declare the groups that count as one letter.
2. **Side by side.** Read the alignment. Press a word to see its letters, or to exempt it.
3. **Patterns.** Each shows its neighboring letters, examples and counterexamples. Choose a form.
4. **Exempt words.** Tick or type the names and local words. `Qosqo-` covers its suffixes too.
5. **Word differences.** See each in its sentence, and choose a word.
6. **Shared text.** Settle any word that it spells two ways, and then copy, download or print it.
   Every changed word is listed with its cause.
7. **Style sheet.** The agreements, with examples and exceptions from the text.

## The rules, and how each is checked

| Rule | Proved | Only tested |
|-|-|-|
| Nothing changes without a choice. | Aligning loses, adds and moves no word or letter. With no choices, the shared text is the starting version's side of the comparison. A word is replaced only by a word choice or an exemption, and respelled only by a pattern that was decided or a whole spelling that was chosen for it. | That splitting the pasted text and building the comparison lose nothing. Which respellings each word is offered, and the letters and capitals that they write. |
| A finished text spells no word two ways. | Everything counts as decided only if any two places that were pasted alike, or whose pasted spellings are paired as differing only in spelling, are spelled alike, exempt places aside. | Which pairs differ only in spelling, and ignoring capitals and apostrophes. Which words are named, which spelling a press gives, and that pressing each finishes the text. |
| A contradicted choice isn't given as a rule. | Nothing. | The offers and the style sheet, on written stories and on generated ones. |
| Declared groups are never split. | No letter stops partway through a group that begins where it does. Aligning and respelling cut a word only between letters. | Recognizing a group in capitals or with another apostrophe, and joining its characters into the letter. |
| Exempt words stay exactly as written. | An exempt word is never respelled, and one in the starting version is never replaced or dropped. | Matching an entry to a word, whatever its capitals and suffixes. |
| Every pattern shows its counterexamples. | Of the places that were found, each one that goes against the pattern is among its counterexamples. | Finding those places and their neighbors, and drawing them. A card shows the count and the first six, with a button for the rest. |
| Neither spelling is labeled wrong. | Nothing. | That no step says so in English, that swapping the samples' versions mirrors their patterns, and that a fully decided story has the same words from either start. |

The proofs are about calls that return, and not about what's drawn. How well words are paired and
neighbors are picked is only tested, as are the style sheet, saving and Undo.

## One word, one spelling

- Two places have the same word if they were pasted alike, or if the story pairs their pasted
  spellings anywhere as differing only in spelling. Capitals and the shape of an apostrophe don't
  count, and exempt places are left out.
- **A word with another suffix is another word,** so *qocha* beside *quchapi* goes unnoticed.
- Pairings chain, so what counts as one word doesn't depend on the starting version. If B has
  *sonqo* and *sonqu* where A has *sunqu*, those are one word. But so are *kata* and *qata*, if B has
  *cata* for both. Exempt one to keep them apart.
- The Shared text step names each word that the text spells in more than one way, and the style
  sheet has it under "Still to decide". It isn't named while one of its patterns is undecided,
  which means one that the versions differ by in that word. Named or not, it's no exception on the
  sheet, and that step offers it no pattern.
- One press gives all its places one whole spelling: of those in the text, the one with most of the
  chosen forms, or on a tie the first. So a place can lose a chosen form that the spelling lacks.
  Each keeps its capitals. The press is saved, can be undone, and shows in the list of changes.
- A press holds for as long as its spelling is the one that would be offered. If a later choice, an
  exemption or an edit changes that, the word is as it would be without the press.

## A rule, or word by word

A short story can't tell what the real rule is, so there's one simple test. Count the
counterexamples where both versions have the form that wasn't chosen. If they're at least as many as
the pattern's examples, the choice holds word by word. The counts are the card's, exempt words
included, and are made afresh for each story.

- It changes the same words as any choice, and its card says that it holds only for them.
- The Shared text step doesn't offer it to a word that has no partner, except as a whole spelling.
- The style sheet gives no neighbors or exceptions for it. It lists each of its words once, with
  those that it was carried over to, and without exempt ones.

**An offer is still a guess,** even from a choice that passes the test. Read it before you press it.

## Where the brief is silent

- A pattern is an exchange of up to two letters a side, in at least two different words. Anything
  else is a word difference, including a word that one version writes as two.
- Neighbors describe this story, and aren't phonology. A short story can suggest a coincidence.
- A counterexample has the neighbors without the exchange, or the exchange without the neighbors.
  Only words that are paired across the versions count as evidence.
- A chosen form changes its examples, and the same exchange elsewhere in a word that has an example
  of any pattern, so that *sunqu* becomes *sonqo* and not *sunqo*. Every other word takes a press
  of its own.
- The text starts from version A, unless B is chosen, and has that version's punctuation. Words
  that are taken from the other version bring their own capitals, and words that are added or
  dropped bring that version's punctuation.
- If the versions only spell a word differently, the text gets the spelling that's exempt. If both
  are, it gets the starting version's. A stretch of words that has an exempt one can't be replaced.
- Groups are read from the left, longest first. With `ch` and `hu` declared, *chu* is `ch` and `u`.
  The groups of Southern Quechua are declared at first.
- Choices carry over to the next story, wherever A and B have the same two forms again, even if the
  neighbors are different there. So keep each convention on the same side.
- Capitals and the shape of an apostrophe aren't differences. A word of over 80 letters isn't aligned.

Comparing 500 words took 0.3 seconds in Chromium, and 5,000 took 2. **No Quechua speaker has
reviewed the sample stories, and no native speaker has reviewed the Spanish.**

## The code

- `site/src/rules/` has no vars or views. A text goes through `letters`, `tokens`, `pairs` (with
  `matching` and `columns`), `patterns` (with `sites` and `neighbors`) and `offers` to make a
  `comparison`. `settling` applies the `choices` to that, first to each passage, and then to the
  words that `split_words` finds spelled two ways.
- `site/src/workspace.stet` has the state, and `site/src/views/` draws the steps.
- `site/catalogs/es.json` has the Spanish. `stet build` lists what it lacks.

The page uses Stet's look, tabs, dialog, toasts, MultiSelect, uploads, icons, data_table and undo.
It leaves out diff_view, which shows one text as removed and the other as added, and marks whole
words. Here the versions are equals, and are compared by the teachers' own letters.
