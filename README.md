# Two Spellings, One Reader

A page for teachers who write Quechua by different conventions, such as three vowels or five. It
lines up two versions of a story letter by letter, so that they can settle each recurring
convention once, and discuss the true word differences separately. What they agree can be kept, and
proposed for later stories that have one version. It's in English and Spanish, has no server, and
keeps its work in the browser.

It's written in Stet, whose pages are experimental. It has only been tried in Chromium.

    stet run --watch    # serves it at http://127.0.0.1:8080 (needs Node 22.15 or later)
    stet test           # runs the tests
    stet prove          # proves the claims
    stet release        # writes the site to site/dist, to be served at the top of a site

## How to use it

1. **Texts.** Paste the two versions, or try a sample. Declare the groups that count as one letter.
2. **Side by side.** Read the alignment. Press a word to see its letters, or to exempt it.
3. **Patterns.** Each shows its neighboring letters, examples and counterexamples. Choose a form.
4. **Exempt words.** Tick or type the names and local words. `Qosqo-` covers its suffixes too.
5. **Word differences.** See each in every sentence that has it, and choose a word for them all.
6. **Shared text.** Settle any word that it spells two ways, choose a shape for its apostrophes, and
   then copy, download or print it. Every changed word is listed with its cause, and every press can
   be taken back.
7. **Style sheet.** This story's conventions, with examples and exceptions from the text.
8. **Agreements.** Keep the story's rules and words for later ones, edit them, or share them as a file.

For a story that has one version, fill either box, and use steps 4, 6 and 8.

## The rules, and how each is checked

The proofs are about what the page works out. They don't cover what it draws, or rule out its
stopping with an error. These gaps are shared by all the rules:

- **Telling a closing quotation mark from an apostrophe is only tested, and can go wrong.**
  A closing mark that's read as part of a word can be changed or lost with that word. An apostrophe
  that's read as a closing mark is cut off from its group. See "Single quotation marks".
- Which words are paired, and which patterns and neighbors are proposed, are only tested.
- So is which characters count as alike: capitals, apostrophes, and accents typed apart.
- So are saving and Undo, and the offers and exceptions that a pattern makes of a consonant and u.

### Every story

A shape is put on last, so the rules after this first one are about the text before it has a shape.

**Choosing a shape changes nothing but the shape of apostrophes.**

- *Proved:* "As pasted" leaves the text exactly as it was settled. A shape only puts one of 20
  apostrophe-like marks in place of another. It leaves exempt words, and what's read as punctuation.
  Every other word has only the chosen mark, unless it may end a quotation.
- *Only tested:* That those 20 are the marks that are read as an apostrophe. Which words may end a
  quotation, and that just their last mark stays. The shape in the list of changes, on the style
  sheet and in proposals, offers and presses. That a shape leaves the text decided, and makes no
  difference to the agreements that are kept.

**Exempt words stay exactly as written.**

- *Proved:* An exempt word is never respelled, and one in the starting version is never replaced or
  dropped. An entry covers just its own word, with or without a last apostrophe or a footnote's
  digits, as in *Qusqu1*. One that ends in a hyphen covers every word that begins with it. A word is
  a whole run of letters and digits, with single apostrophes between them. Ticking a word loses no
  other entry, and unticking it removes just those that cover it.
- *Only tested:* Turning what's typed or ticked into entries, that typing one keeps the others, and
  that no added or dropped word runs into an exempt one.

**Declared groups are never split.**

- *Proved:* The texts are read from the left by the declared groups, and each is taken whole,
  unless its apostrophe is read as a closing quotation mark. An apostrophe with a letter after it is
  never read so. Words are lined up and respelled only by whole letters.
- *Only tested:* Cutting a group into characters, recognizing it in capitals or with another
  apostrophe, and joining its characters into the letter.

**Neither spelling is labeled wrong.**

- *Proved:* Nothing.
- *Only tested:* No phrase in English or Spanish has a word from a list of those that judge, such as
  "correct" or «mal». Nor does any step, on three stories with either side chosen, and nothing there
  is struck out or spell-checked. Swapping the versions of a generated story mirrors its patterns
  and gives the same text. A fully decided story has the same words from either start, once the
  Shared text step's offers are taken. Until then *tumita* beside *tomita* follows the start.

### A story with two versions

**Nothing changes without a choice.**

- *Proved:* With no choices, the shared text is exactly the starting version. Each kind of choice is
  limited as follows, capitals aside. Choices from earlier stories count too.
  - A word is replaced only by a word choice or an exemption. A chosen word is used unless it would
    displace an exempt one. It can bring its version's punctuation with it. The gaps in and just
    after it may have their white space changed, and nothing else of them.
  - A pattern only writes the chosen form for letters that spell the other one. It does so only where
    the other version has the chosen form, unless it was carried over to that word.
  - A whole spelling, for a word that's spelled two ways, writes just the spelling that was pressed.
  - An answer that two words are one changes only those two, and any word that was respelled into
    one of them. It does so only while the choice at their difference stands, and gives them the
    spelling at a difference that was answered so.
- *Only tested:* That an answer reaches every place of its words, and which press holds where they
  disagree. That a respelled word keeps its capitals, that each example is offered its change, and
  which of two changes is made where they overlap. That a choice which was carried over stays on its
  letter when the groups or the starting version change. That a chosen word keeps a line break.

**A choice about words that only one version has never outlasts "Next story".**

- *Proved:* No choice is carried over if one of its sides has no word. Only word choices are left
  behind.
- *Only tested:* That the button carries over just those, that words which take a sentence's capital
  are forgotten too, and that the other word choices stay.

**Every pattern shows its counterexamples.**

- *Proved:* Every pair of spellings that's lined up is searched, but a word with no partner isn't.
  A place where a version has its form is a counterexample if it has the neighbors without the
  exchange, or the exchange without the neighbors. Two kinds of place may be left out:
  - A form inside the exchange of some pattern, as the h of *huasi* is if «hu» or «w» is a pattern.
  - The gap beside a letter that the pattern would add, as before the h of *hampiq*, unless the
    pattern doubles that letter.
- *Only tested:* Whether a pattern doubles a letter, that no counterexample is made up or listed
  twice, and drawing them. A card shows the count and the first six, with a button for the rest.

**Two words that differ only by the story's patterns are one word, however short.**

- *Proved:* Two words that are lined up differ only in spelling just if each difference between them,
  as they're lined up, is a pattern's.
- *Only tested:* That such words are paired, and lined up by the patterns.

**A finished text spells no word two ways.**

- *Proved:* Two spellings count as one word just if the story pairs them, directly or through others,
  and patterns account for all that differs. So *qocha* and *quchapi* are two words. The text counts
  as decided only if all of these hold, exempt places aside:
  - Each pattern has a choice, and each word difference has a choice or an exempt word.
  - Words that were pasted alike, or are paired as one word, are spelled alike.
  - It doesn't have both words of a difference under "Letters that no pattern explains", spelled
    differently, unless the teachers have said that they're different words.
- *Also proved:* Once the patterns and word differences are settled, nothing but a word with two
  spellings, or such a pair of words, keeps the text from being decided.
- *Only tested:* When a word is named or a pair is asked about, which spelling a press offers, and
  that pressing each whole spelling and calling each pair different finishes the text.

**Every press that's in force can be taken back.**

- *Proved:* Taking a press back removes what's listed for it, and leaves every other choice as it
  was. Each answer that's found to hold is listed.
- *Only tested:* Finding the answers that hold, that each respelled word and whole spelling is
  listed with all that was saved for it, and that taking them all back restores the text.

**A contradicted choice isn't given as a rule.**

- *Proved:* The style sheet is handed an entry for each decided pattern. If the card's counts
  contradict the choice, the entry has a list of words, and no neighbors or exceptions. Otherwise it
  has neighbors just if the pattern does. Whole spellings aside, the Shared text step offers a
  contradicted choice only to a word whose partner has the chosen form.
- *Only tested:* How the neighbors are named, which words and exceptions are listed, the sheet's
  wording, that an earlier story's choice isn't given as a rule, and that other choices are offered.

### Agreements, and a story with one version

Such a story is decided once no proposal is open, so it can still spell a word two ways.

**A story with one version is respelled only by a press.**

- *Proved:* With no presses, its text is exactly as it was pasted. A word that has had no press stays
  as written, and so does an exempt one. Any other word gets the spelling that was saved for it, at
  every place, capitals aside. Presses from a story that was pasted over count too. A proposal shows
  what it would write at one of the word's places.
- *Only tested:* That each button saves the spelling that was shown or typed, that each place keeps
  its capitals, the lists of presses and changes, and taking a press back. That agreements and these
  presses leave a story with two versions alone.

**A proposal follows the agreements, and splits no group.**

- *Proved:* A word gets a proposal just if the agreements would spell it otherwise, exempt words,
  numbers and overlong words aside. An agreed word outranks every rule. A rule only puts its own form
  in place of whole letters that spell its other one, and no letter changes twice. Two forms never
  have two rules. No rule changes only a part of what's read as another's own form in the word as
  pasted, or any of a consonant and u that's read so. Those two give way to one consonant only
  before a vowel.
- *Only tested:* Whether a rule applies, and where: its places, the second look, overlaps, and
  leaving letters that spell its own form already. What counts as a consonant or a vowel. That a
  word gets just one proposal, its count, and the agreements behind it.

**Just after a story's agreements are kept, its finished text gets no proposal.**

- *Proved:* This holds for any text and any earlier agreements, with the same groups and exempt
  entries. Keeping adds an agreed word wherever the rules would go another way, and only there, so
  this doesn't show that the rules suit any other story. These are proved too:
  - Each spelling that was found for one of the text's words leads to the text's spelling, unless the
    text has that very spelling too.
  - A rule that's there keeps its places, unless it's reversed. No agreed word is removed.
  - Each rule that would be reversed, and each word that would be changed, is listed to ask about.
  - A choice that holds word by word makes no rule.
- *Only tested:* Finding the spellings that count as a word, and that each other convention makes a
  rule with the sheet's places. That keeping waits until everything is decided, and asks. Writing and
  opening the agreements file.

## One word, one spelling

- Two places have the same word if they were pasted alike, or if the story pairs their pasted
  spellings anywhere as differing only in spelling. Capitals and the shape of an apostrophe don't
  count, and exempt places are left out.
- **A word with another suffix is another word,** so *qocha* beside *quchapi* goes unnoticed.
- The two sides of a word difference are different words, unless the teachers say otherwise (below).
- Pairings chain, so what counts as one word doesn't depend on the starting version. If B has
  *sonqo* and *sonqu* where A has *sunqu*, those are one word. But so are *kata* and *qata*, if B has
  *cata* for both. Exempt one to keep them apart.
- The Shared text step names each word that the text spells in more than one way, and the style
  sheet has it under "Still to decide". It isn't named while one of its patterns is undecided,
  which means one that the versions differ by in that word. Named or not, it's no exception on the
  sheet, and that step offers it no pattern.
- One press gives all its places one whole spelling: of those in the text, the one with most of the
  chosen forms, or on a tie the first. So a place can lose a chosen form that the spelling lacks.
  Two spellings are compared by the word's patterns, or by their letters alone if those fall short.
  Each keeps its capitals. The press is saved, can be undone, and shows in the list of changes.
- A press holds for as long as its spelling is the one that would be offered. If a later choice, an
  exemption or an edit changes that, the word is as it would be without the press.

## One word, or two

The page can't tell *qullqi* and *qolqe*, which are one word, from *kata* and *qata*, which are two.

- The Shared text step asks when a difference under "Letters that no pattern explains" is settled,
  and the text still has both of its words, spelled differently, exempt places aside. A word that
  has been respelled into one of them counts as that one. It waits until their patterns are decided,
  and never asks about "Different wording".
- Until it's answered, the text isn't decided, and neither word is an exception on the style sheet.
  While it's asked, the sheet has the pair under "Still to decide".
- "They are different words" changes no text.
- "Use … throughout" gives every place of both words the spelling that the text has at that
  difference, and follows it if a later choice changes it. Each keeps its capitals, exempt places
  stay, and it shows in the list of changes.
- Where that press and another disagree about a word, the latest holds, whether the other is an
  answer, an offer or a card's tick. If that leaves an earlier pair spelled differently, it's asked
  about again. So if *kata* was chosen against twice, for *qata* and for *cata*, and is in the text
  too, one of the two pairs has to be called different words, or chosen otherwise.
- An answer is saved, can be undone, and holds while the choice at that difference stands. Changing
  that choice drops it, so choosing the first word again asks again.

## Taking a press back

- Below the shared text is a list of the presses that are in force in this story: each word that an
  offer or a card's tick has respelled, each whole spelling, and each answer. It isn't printed, and
  isn't shown when it's empty.
- Each has a button that takes back that one alone, after a reload too. The word is then as it would
  be without the press, and is offered or asked about again. Taking back can be undone.
- A word has one row, however many of its letters were ticked, and "Respell them all" makes a row
  for each word. A respelling or a whole spelling that another press has overruled, so that it makes
  no difference to the text, is listed again once that one is taken back.

## A rule, or word by word

A short story can't tell what the real rule is, so there's one simple test. Count the
counterexamples where both versions have the form that wasn't chosen. If they're at least as many as
the pattern's examples, the choice holds word by word. The counts are the card's, exempt words
included, and are made afresh for each story.

- It changes the same words as any choice, and its card says that it holds only for them.
- The Shared text step doesn't offer it to a word that has no partner, except as a whole spelling.
- The style sheet gives no neighbors or exceptions for it. It lists each of its words once, with
  those that it was carried over to, and without exempt ones.
- In a later story that lacks the pattern, the sheet says that any such choice, or any rule, was
  made for earlier words, and sets no rule there.

**An offer is still a guess,** even from a choice that passes the test. Read it before you press it.
An untaken one doesn't keep the text from being decided.

## Neighbors on the style sheet

A card's neighbors come from either version. The sheet names each as the shared text spells it in
the pattern's examples, exempt ones aside, whether or not the pattern is decided.

- If it's part of another pattern's form there, the sheet names that whole form, and counts it as
  one letter. So a card's "two letters after «c»" can be the sheet's "after «cc»".
- If the examples vary, each way is named once. If none has it any more, it keeps the card's name.

## One shape for the apostrophe

"Apostrophes" is "As pasted" at first, or else "Straight" (') or "Curly" (’). The choice is saved,
can be undone, outlasts "Next story", and goes with "Start over". It isn't in the agreements file.

- A shape is put on last, in a story with one version or two, whether a word was pasted, respelled,
  typed or taken from the other version. It makes no pattern, word difference or proposal, and has
  no bearing on whether everything is decided.
- **An exempt word keeps its own apostrophes,** since it stays exactly as written.
- Quotation marks and other punctuation stay. Once the text has had a single quotation mark, so does
  a mark that ends a word of several letters, which may close one, even if it's read as a group's.
- Any other mark that's read as part of a word takes the shape. That includes those in *1´000* and
  *‘atuq’ta*, and the last in *‘q’* (see "Single quotation marks"). Exempt the word to keep one.
- A word that the shape changes is marked in the text, and is in the list of changes with
  "Apostrophes" among its causes. Proposals, offers, questions and presses show the text's words in
  the shape too.
- The style sheet names the shape in one line, ahead of the conventions. It uses it for the text's
  words, the chosen forms and the neighbors. The other spelling, the exempt entries and the declared
  groups are listed as they are with "As pasted".

## Agreements

Agreements are rules and words, which belong to neither side. They're saved, outlast "Next story",
and go with "Start over". Every change to them can be undone. They change nothing in a story that
has two versions.

- A rule writes our form for another, at any of its places. Either form may be no letter. Two forms
  have one rule at most, whichever way it goes. A word gives our spelling for one pasted spelling.
- Both are kept in small letters. Adding a second rule for two forms, or a second word for a pasted
  spelling, is refused, so that the first isn't lost unseen.
- **Keeping a story's agreements** waits until everything is decided. It adds a rule for each
  convention that doesn't hold word by word, with the sheet's places. A rule that's there already
  keeps its own.
- If the sheet has two conventions for the same two forms, and they go the same way, the rule gets
  the places of both. If they go opposite ways, a rule that's there stays, or else the first is kept.
- It then adds a word wherever the rules alone would spell one of the text's words otherwise,
  starting from any spelling that counts as that word ("One word, one spelling", and any answer that
  two words are one). An agreed word that disagrees follows the text. Exempt places, exempt
  spellings and numbers are left out.
- If a spelling is in the finished text, and was also pasted for another of its words, it's kept as
  it is. Otherwise the finished text would get a proposal.
- If keeping would reverse a rule or change an agreed word, the page lists those and asks.
- **The file** has the agreements, the groups and the exempt entries. Opening one asks, and replaces
  those three. One that's damaged anywhere, or is some other file, is refused whole. If you edit it
  by hand, write its forms, words and groups in small letters, with a straight apostrophe.

## A story with one version

The text starts as pasted, and the choices from stories with two versions don't touch it. Each word
that the agreements would spell otherwise gets one proposal. It's decided once none is open.

- An agreed word outranks every rule. Exempt words, numbers and words of over 80 letters get none.
- Otherwise all the rules apply together. Places are judged in the word as pasted, and then once
  more in the word as respelled. No letter changes twice.
- A rule leaves letters that are part of its own form already, so «cc» for «c» leaves *ccori*.
- **No rule changes only a part of another's own form,** wherever that one's places are. With «cc»
  for «q», «k» for «c» leaves *ccori*, and all of a *ccc*. See also "A consonant and u".
- **Of two changes that overlap, the one that starts first is made,** or else the longer, or else
  that of the rule that's listed first. One from the first look always comes before one from the
  second.
- Accepting, leaving a word and typing a spelling are presses. Each holds at every place of the word,
  and each place keeps its own capitals, whatever was typed. A press is saved, can be taken back,
  and stands if the agreements change. It's set aside while its word is exempt.
- "Next story" forgets these presses. Editing the text or pasting over it doesn't.

**A proposal is a guess.** Read it before you accept it.

- Rules see letters, and not sounds, suffixes or names. «o» for «u» after «q» proposes *Qoispe* for
  *Quispe*, and «s» for «k» two letters after «ch» proposes *Chasranchis* for *Chakranchik*.
- A rule from a short story lacks places, so *urqu* becomes *urqo*. A place is matched by whole
  letters, so "after «q»" isn't after «qh» or «q'».
- An agreed word doesn't cover its suffixes: *orqo* for *urqu* does nothing for *urquman*.
- One spelling is one word, so two words that are spelled alike get the same proposal.
- There are two looks and no third, so a finished text may get proposals until it's been kept.
- A rule that adds a letter never adds it beside the same one. To double «c», write «cc» for «c».
- If the rules would leave nothing of a word, or something that isn't one word, it gets no proposal.

## A consonant and u

Where a pattern or rule sets a consonant and u against one consonant, as «hu» against «w» or «qu»
against «k», **the two are read as that form only before a vowel,** whether or not they're a declared
group. A vowel is a, e, i, o or u, accented or not. A consonant is any other letter, or a declared
group that has no vowel.

- Before a vowel, if they're our form, no other rule changes them. So «j» for «h» leaves *huasi*.
  Nor is another pattern offered for them in a word that has no partner.
- Elsewhere that pattern or rule makes no offer, proposal or exception of them, and the others apply.
  So *hucha* never becomes *wcha*, and may become *jucha*.
- Where the versions themselves exchange the two, as in *wawqi* and *huahuqi*, the pattern applies as
  any does. An agreed word outranks all of this.

This goes by letters, and so has these limits:

- A true h or q before u and a vowel is taken for a part of the form. Then «j» for «h» passes it by,
  and «w» for «hu» doesn't.
- A true form before a consonant isn't recognized. «hu» for «w» writes *huahuqi* for *wawqi*. If
  that's pasted, «j» for «h» proposes *huajuqi*, and «w» for «hu» proposes *wahuqi*.
- A pattern's card counts letters as they stand. If both versions have *huk*, that's a counterexample
  to «w» or «hu», with no tick. If both have *huasi*, it's one to «h» or «j», and an exception to «j».

## Single quotation marks

The mark that closes *‘atuq’* is punctuation, and no part of `q'`, whatever the quotation opens with.
Quotations may be nested. A group that stands alone, or with no quotation open, keeps its apostrophe.

- A mark with no letter just before it opens a quotation if it's ‘, or has a word, ¿ or ¡ straight
  after it. Any other closes one if it comes before a space, or after the end of a phrase, such as a
  comma or an ellipsis. Otherwise it opens one.
- **Where a mark could close a quotation or end a group, the first such mark closes it.** But it's
  the group's if a mark that no group could take is left over before the next quotation opens. So
  *‘Rumi t’uq’ nin’* keeps its group, and *‘Rumi t’uq’ nin atuq’* is misread, as is *‘atuq’ nin pa’*.
- The last mark of *‘q’* and the one in *‘atuq’ta* are read as apostrophes. Such a quotation stays
  open, as one that's never closed does, and takes the mark of the next word that ends in a group.

## Where the brief is silent

- A pattern is an exchange of up to two letters a side, in at least two different words. Anything
  else is a word difference, including a word that one version writes as two.
- Words are paired by their letters, and then again wherever the patterns account for all that
  differs, as with *qawaq* and *ccahuacc*. That takes whole letters: with `qu` declared, «q» or «cc»
  doesn't account for *quq* and *ccocc*, or for *qucha* and *ccocha*. An exchange that only such short
  words have makes no pattern, and a pattern that adds a letter accounts for one at a place.
- A word that begins with a digit is a number. It's no evidence, and no pattern respells it.
- Neighbors describe this story, and aren't phonology. A short story can suggest a coincidence.
- A counterexample has the neighbors without the exchange, or the exchange without the neighbors.
  Only words that are paired across the versions count as evidence. *huasi* beside *wasi* counts
  against «h» or «j», unless «hu» or «w» is a pattern of its own. A place inside such a column isn't
  respelled, and isn't counted as lacking a letter. The style sheet has its word as an exception.
- A chosen form changes its examples, and the same exchange elsewhere in a word that has an example
  of any pattern, so that *sunqu* becomes *sonqo* and not *sunqo*. Every other word takes a press
  of its own. One with no partner is offered nothing for a part of a form of its own version, such
  as one c of «cc».
- The text starts from version A, unless B is chosen, and has that version's punctuation. Words
  that are taken from the other version bring their own capitals, and words that are added or
  dropped bring that version's punctuation.
- **Where the chosen words bring no line break, the starting version's stays,** or its longest if it
  has several at that difference. It goes at the first end of a sentence in the chosen words, or else
  straight after them, which may be in mid-sentence. It's never put at the start or end of the text.
- If the versions only spell a word differently, the text gets the spelling that's exempt. If both
  are, it gets the starting version's. A stretch of words that has an exempt one can't be replaced.
- Groups are read from the left, longest first. With `ch` and `hu` declared, *chu* is `ch` and `u`.
  The groups of Southern Quechua are declared at first. Declaring one drops any "Use … here too" for
  a letter inside it.
- A word difference's card shows each of its places with about three words on either side: the first
  six, with a button for the rest.
- An exemption doesn't find a name that's broken over two lines.
- Choices carry over to the next story, wherever A and B have the same two forms again, even if the
  neighbors are different there. So keep each convention on the same side.
- **"Next story" forgets each choice about words that only one version has,** whether it added them,
  dropped them or left them. That includes *Mana hamun* against *Hamun*, which is one difference
  because the capital moves. Other "Different wording" carries over, even if one side is longer.
  Editing, pasting over, opening a story's file and taking a sample forget no choice.
- Capitals, the shape of an apostrophe and unseen characters, such as soft hyphens and zero-width
  spaces, aren't differences. A word of over 80 letters isn't aligned.
- Undo takes back a burst of typing at once. Entering a field, cutting and typing over a selection
  each begin a new one. A reload or a change of language forgets Undo, so "Start over" and "Next
  story" ask first. Opening a story's file doesn't, and can be undone.
- Saved work that can't be read is left untouched, even by "Start over", until "Start afresh" is
  confirmed. Meanwhile the page works, and says on every step that it isn't saving. Confirming saves
  what's on the page, and any other tab then shows that in place of its own unsaved work.

## Known limits

These stay as they're built. REVIEWS.md has an input for most of them.

**Lining up**

- In a long list of words that look alike, such as 200 with «q» for «cc» where one version lacks the
  start, stretches that both versions have may not be lined up. Words can then get the wrong partner,
  which makes false patterns, and a decided text that depends on the start. Prose hasn't shown it.

**The shared text**

- Words that are added or dropped bring their version's punctuation, so choosing one can remove a
  dash, a «¿» or one of two quotation marks. The list of changes has only the words.
- A shape changes the marks in *‘k’* and *‘atuq’ta*, and the one in *1´000*.
- An exempt name can be spelled two ways. With *Qosqo* exempt, a *Qusqu* that has no partner stays.
- Exempting a name exempts the ordinary word too. With *Quri* exempt, *quri* ("gold") isn't respelled.
- After a whole spelling of a word that had three, the style sheet can give an example that lacks the
  form, such as *hanak* for «cc».

**Agreements**

- Keeping a story that still has an offer, such as *Quwi → Qowi*, adds "«quwi» stays as it is"
  without asking.
- A chosen word isn't kept unless the teachers were asked, and said that the two are one word. So
  after *qelqasqa* was chosen over *qillqasqa*, a later story can be proposed *qellqasqa*.
- Reversing a rule doesn't ask about the words that were kept with it. *sunqu* and *sonqo* can then
  each be proposed for the other.
- A rule stays, unasked, when its choice is reversed to one that holds word by word.
- In a rule's form, "Add a place" leaves the first row at "Anywhere". Unless that row is changed or
  removed, the rule holds anywhere, and the place that was typed is dropped without a word.

## Speed, and what nobody has reviewed

Comparing 500 words took 0.3 seconds in Chromium, and 5,000 took 2. With 5,000 words and 160
presses, one more on the Shared text step took 0.4. One version of 5,000 words took 1.2 to show its
1,500 proposals, up to 0.2 for a press, 0.7 to accept them all and 0.3 to keep. Choosing a shape for
5,000 words took 0.4, with one version or two. It's slower where the versions differ more: 5,000 words
with 35 patterns and 531 word differences took 10 seconds to compare, and 5 to take back one of 202
presses. Two unrelated texts of that size took 10 to compare.

**No Quechua speaker has reviewed the sample stories, and no native speaker has reviewed the
Spanish.**

## The code

- `site/src/rules/` has no vars or views. A text goes through `letters`, `tokens`, `pairs` (with
  `matching` and `columns`), `patterns` (with `sites` and `neighbors`) and `offers` to make a
  `comparison`, which pairs the words again once it has their patterns. `u_forms` says what a
  consonant and u is. `settling` applies the `choices` to that, first to each passage, then to the
  words that `split_words` finds spelled two ways, and last to the `lookalikes` that are one word.
  It has `breaks` put back the line breaks. `presses` lists what can be taken back. To see what's
  proved, start with the claims on `compare`, `settle_words`, `settle_story`, `shared_text` and
  `is_all_decided`.
- `shapes` gives a word's apostrophes one shape, and `joined_text` writes out a story of either kind.
  Start with the claims on that, and on `Settled.written`.
- `agreed_spelling` applies the `agreements` to a word, `proposals` makes the text of a story with
  one version, and `keeping` turns a finished story into agreements. Start with the claims on
  `by_rules`, `settle_alone` and `keep`.
- `site/src/workspace.stet` has the state, and `site/src/views/` draws the steps.
- `site/catalogs/es.json` has the Spanish. `stet build` lists what it lacks.

The page uses Stet's look, tabs, dialog, toasts, MultiSelect, uploads, icons, data_table and undo.
It leaves out diff_view, which shows one text as removed and the other as added, and marks whole
words. Here the versions are equals, and are compared by the teachers' own letters. Agreed words are
in a data_table. Rules and proposals are plain lists, as the other offers are, so that "Accept all"
takes nothing that's on another page or hidden by a search.
