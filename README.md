# Two Spellings, One Reader

This is a web page for teachers who write Quechua by different conventions, such as three vowels or
five. They paste two versions of a story, and the page lines them up letter by letter. They settle
each recurring convention once, and discuss the words that really differ separately. They get one
consistent text, and a style sheet with examples. What they agree can be kept, and proposed for
later stories that have only one version.

Neither spelling is called wrong, and nothing changes without a choice. The page is in English and
Spanish. It has no server, and keeps its work in the browser.

**No Quechua speaker has reviewed the sample stories or the examples here, and no native speaker has
reviewed the Spanish.**

## Start it, and try an example

The page is written in Stet, whose pages are experimental, and it has only been tried in Chromium.
With Stet and Node 22.15 or later installed, run this in the project's folder, and then open
http://127.0.0.1:8080.

    stet run --watch

Its eight steps are tabs along the top. If it has earlier work in it, press "Start over" and "Erase"
first.

1. On **Texts**, paste this as Version A:

       Qusqupi huk irqi quri tarisqa. Qucha patapi tiyan.

   Paste this as Version B:

       Qosqopi huk warma qori tarisqa. Qocha patapi tiyan.

2. Open **Side by side** to see the words lined up. You can press one to see its letters.
3. Open **Patterns**. The page has found «u» or «o», after «q». Press B's button, "o".
4. Open **Exempt words**, type `Qusqu-` and press Enter. That keeps the town's name as A wrote it,
   with any suffix.
5. Open **Word differences**. A has *irqi* where B has *warma*. Press B's button, "warma".
6. Open **Shared text**. It says that everything has been decided, and has this text, which you can
   copy, download or print. Below it, every changed word is listed with its cause.

       Qusqupi huk warma qori tarisqa. Qocha patapi tiyan.

7. Open **Style sheet** and press "Download". The file has what the page shows:

       Our style sheet

       Spelling conventions
       - We write «o» where others write «u»
           Where: after «q»
           Examples: qori (also quri), Qocha (also Qucha)
           Exceptions: Qusqupi

       Word choices
       - warma, where the other version has irqi

       Words kept as written
       - Qusqu-

       Groups that count as one letter
       - ch, chh, ch', kh, k', ll, ph, p', qh, q', sh, th, t'

8. Open **Agreements** and press "Keep this story’s agreements". You can edit them here, or share
   them as a file.

To use them on a story that has one version, go back to **Texts**, and press "Next story, same
choices" and then "Erase". Paste `Quri qucha.` in either box, open **Shared text**, and press
"Accept all". The text is then `Qori qocha.`

## The terms used below

- A **group** is several characters that the teachers declare to be one letter, such as `ch` or
  `q'`.
- A **pattern** is an exchange of letters that recurs, such as «u» or «o». Those are its two
  **forms**, and its **neighbors** are the letters that go with it, as in "after «q»".
- A **counterexample** has a pattern's neighbors without its exchange, or the exchange without the
  neighbors.
- A choice of form **holds word by word**, and is no rule, if too many counterexamples go against
  it.
- A **word difference** is any difference that the patterns don't account for.
- An **exempt** word is a name or a local word that the teachers keep as it's written.
- The **starting version** is the one that the shared text follows wherever nothing is chosen. A
  word's **partner** is the same word in the other version, and its **places** are where it occurs.
- An **offer** is a button, such as *Quwi → Qowi*, that carries a chosen form over to one more word.
  A **tick** in "Use … here too", beside a counterexample, does the same.
- A **whole spelling** is one spelling for all of a word's places, where the text has several.
- An **answer** says whether two words that look alike are one word or two.
- **Agreements** are rules and words that are kept for later stories. A **proposal** is the spelling
  that they suggest for a word, in a story with one version.
- A **press** is a decision about one word: taking an offer, a tick, a whole spelling or an answer,
  or settling a proposal.
- A **shape** is one mark, straight or curly, for all of the text's apostrophes.

## What is proved, and what is only tested

What's proved holds for every story, while a test tries only some. The proofs cover what the page
works out, and not what it draws, and they don't rule out its stopping with an error. They take four
things as given, which are only tested:

- Which words are paired, and which patterns and neighbors are found.
- Which characters count as alike, such as capitals, apostrophes, and accents typed apart.
- Which marks close a quotation, which can go wrong (see "Limits").
- Saving and Undo, and what a pattern makes of a consonant and u.

That neither spelling is labeled wrong is only tested too. Tests look for words that judge, in both
languages, and check that swapping the versions gives the same text.

The list below has all that's proved, and every other rule in this file rests on tests alone. A
shape is put on last, so each item after the first is about the text before it has one.

- **A shape changes nothing but apostrophes.** It's proved that it only puts one of 20
  apostrophe-like marks in place of another, and leaves exempt words and what's read as punctuation.
  Every other word has only the chosen mark, unless it may end a quotation. Which words may do so is
  only tested.
- **Exempt words stay exactly as written.** It's proved that one is never respelled, that one in the
  starting version is never replaced or dropped, and which words an entry covers. Exempting or
  releasing one word loses no entry that doesn't cover it. Turning what's typed into entries is only
  tested, as is that no added or dropped word runs into an exempt one.
- **Declared groups are never split.** It's proved that each is read whole, unless its apostrophe is
  taken to close a quotation, which one with a letter after it never is. Words are read whole too,
  and are lined up and respelled only by whole letters. Cutting a group into characters and joining
  them again are only tested.
- **With two versions, nothing changes without a choice.** It's proved that with no choices, the
  text is exactly the starting version, and that each choice does no more than this, capitals aside:
  - A word is replaced only by a word choice or an exemption. A chosen word is used unless it would
    displace an exempt one. It can bring its punctuation, and change the white space in and just
    after it.
  - A pattern writes the chosen form only for letters that spell the other one, and only where the
    partner has it, or where it was carried over.
  - A whole spelling writes just the spelling that was pressed.
  - An answer changes only its two words, and any that was respelled into one of them, while the
    choice at their difference stands. It gives them the spelling at a difference that was answered
    so.

  That a choice reaches every place that it should, and keeps capitals and line breaks, is only
  tested, as is which of two that disagree holds.
- **Every pattern lists its counterexamples.** It's proved that none is missed in any pair of
  spellings that's lined up, apart from the two kinds under "Patterns". That none is made up or
  listed twice is only tested.
- **Words that differ only by patterns are one word.** It's proved that two spellings count as one
  word just if the story pairs them, directly or through others, and each difference, as they're
  lined up, is a pattern's. That such words get paired and lined up so is only tested.
- **A finished text with two versions spells no word two ways.** It's proved that it counts as
  decided only when every pattern and word difference is settled, and words that were pasted alike
  or are paired as one are spelled alike, exempt places aside. Nor does it have both words of a
  difference in a few letters, unless they were called different. Nothing but an open choice, a word
  with two spellings or such a pair keeps it undecided. That the buttons can always finish it is
  only tested.
- **A press can be taken back.** With two versions, it's proved that this removes what's listed for
  it and no other choice, and that each answer that's found to hold is listed. That the list is
  otherwise complete is only tested.
- **A choice that holds word by word isn't given as a rule.** It's proved that the style sheet is
  handed an entry for each decided pattern, and that such a choice has only a list of words, while
  any other has neighbors just if its pattern does. It makes an offer only where the partner has the
  chosen form, and is never kept as a rule. Which words and neighbors are named is only tested.
- **"Next story" forgets words that only one version has.** It's proved that no choice with no word
  on one side is carried over, and that only word choices are left behind. That the button does just
  this is only tested.
- **A story with one version is respelled only by a press.** It's proved that a word with no press,
  or an exempt one, stays as pasted. Any other gets the spelling that was saved for it at every
  place, capitals aside, and a proposal shows what it would write at one of them. That each button
  saves what it showed is only tested.
- **A proposal follows the agreements.** It's proved that a word gets one just if they would spell
  it otherwise, apart from exempt words, numbers and overlong words. An agreed word outranks every
  rule, and two forms never have two rules. A rule only puts its form in place of whole letters that
  are read as its other one, and no letter changes twice. In the word as pasted, no rule changes
  only a part of what's read as another's own form, or any of a consonant and u that's read so.
  Where a rule applies is only tested, as is what counts as a consonant or a vowel.
- **A text that has just been kept gets no proposal.** This is proved with the same groups and
  exempt entries. It holds because keeping adds a word just where the rules would go another way, so
  it doesn't show that they suit another story. It's also proved that each spelling found for a word
  leads to the text's, unless the text has that spelling too. No agreed word is removed, a rule
  keeps its neighbors unless it's reversed, and each reversed rule or changed word is listed to ask
  about. Finding the spellings, making the rules and the agreements file are only tested.

## The rules

### Reading the texts

- Groups are read from the left, longest first. With `ch` and `hu` declared, *chu* is `ch` and `u`.
  The groups of Southern Quechua are declared at first. Declaring one drops any offer or tick that
  was taken for a letter inside it.
- Capitals, the shape of an apostrophe and unseen characters, such as soft hyphens and zero-width
  spaces, aren't differences.
- A word is a run of letters and digits, with single apostrophes between them. One that begins with
  a digit is a number. A number, or a word of over 80 letters, isn't lined up letter by letter,
  isn't evidence, and is respelled by no pattern or proposal.

### Single quotation marks

The mark that closes *‘atuq’* is punctuation, and no part of `q'`, whatever the quotation opens
with. Quotations may be nested. A group that stands alone, or has no quotation open, keeps its
apostrophe.

- A mark with no letter just before it opens a quotation if it's ‘, or has a word, ¿ or ¡ straight
  after it. Any other closes one if it comes before a space, or after the end of a phrase, such as a
  comma or an ellipsis. Otherwise it opens one.
- Where a mark could close a quotation or end a group, the first such mark closes it. But it's the
  group's if a mark that no group could take is left over before the next quotation opens. So *‘Rumi
  t’uq’ nin’* keeps its group.

### Patterns

- A pattern has up to two letters a side, and is found in at least two different words.
- Words are paired by their letters, and then again wherever the patterns account for all that
  differs, as with *qawaq* and *ccahuacc*. An exchange that only such short words have makes no
  pattern. Patterns account only for whole letters, so with `qu` declared, «q» or «cc» doesn't
  account for *quq* and *ccocc*. A pattern that adds a letter accounts for only one at each point.
- Only words that have a partner count as evidence. A card gives the counts, and shows the first six
  examples and counterexamples, with a button for the rest.
- Two things aren't counterexamples. One is a form inside the exchange of another pattern, as the h
  of *huasi* is if «hu» or «w» is a pattern. The other is the point beside a letter that the pattern
  would add, as before the h of *hampiq*, unless the pattern doubles that letter.
- If «hu» or «w» is no pattern, *huasi* beside *wasi* does count against «h» or «j». That h isn't
  respelled, isn't counted as lacking a letter, and makes its word an exception on the style sheet.
- A chosen form changes its examples. It also changes the same exchange elsewhere in a word that has
  an example of any pattern, so that *sunqu* becomes *sonqo* and not *sunqo*.
- Every other word takes an offer or a tick of its own, and until then *tumita* beside *tomita*
  follows the starting version. An untaken offer doesn't keep the text from being decided. A word
  with no partner is offered nothing for a part of a form of its own version, such as one c of «cc».

### A rule, or word by word

A short story can't tell what the real rule is, so there's one simple test. Count the
counterexamples where both versions have the form that wasn't chosen. If they're at least as many as
the examples, the choice holds word by word. The counts are the card's, exempt words included, and
are made afresh for each story.

- Such a choice changes the same words as any other, and its card says that it holds only for them.
- It isn't offered to a word that has no partner, except as a whole spelling.
- The style sheet gives it no neighbors or exceptions. It lists each of its words once, with those
  that it was carried over to, and without exempt ones.

### A consonant and u

Where a pattern or rule sets a consonant and u against one consonant, as «hu» against «w» or «qu»
against «k», the two are read as that form only before a vowel, whether or not they're a group. A
vowel is a, e, i, o or u, accented or not. A consonant is any other letter, or a group with no
vowel.

- Before a vowel, if they're our form, no other rule changes them, so «j» for «h» leaves *huasi*.
  Nor is another pattern offered for them in a word that has no partner.
- Elsewhere that pattern or rule makes no offer, proposal or exception of them, and the others
  apply. So *hucha* never becomes *wcha*, and may become *jucha*.
- Where the versions themselves exchange the two, as in *wawqi* and *huahuqi*, the pattern applies
  as any does.

### Exempt words

- An entry covers its own word, with or without a last apostrophe or a footnote's digits, as in
  *Qusqu1*. One that ends in a hyphen, such as `Qosqo-`, covers every word that begins with it.
- A word can be typed, ticked under "These look like names", or exempted from Side by side.
- If the versions only spell a word differently, the text gets the spelling that's exempt, or the
  starting version's if both are. A stretch of the starting version that has an exempt word can't be
  replaced.

### Word differences

- A word that one version writes as two is a word difference too. One choice settles every place
  that has the same difference. Its card shows each with about three words on either side: the first
  six, with a button for the rest.
- The text starts from version A unless B is chosen, and has that version's punctuation. Once it's
  decided and its offers are taken, it has the same words from either start. Words from the other
  version bring their own capitals, and those that are added or dropped bring its punctuation.
- Where the chosen words bring no line break, the starting version's stays, or its longest if it has
  several there. It goes at the first end of a sentence in the chosen words, or else straight after
  them, which may be in mid-sentence. It's never put at the start or end of the text.

### One word, one spelling

- Two places have the same word if they were pasted alike, or if the story pairs their spellings
  anywhere as differing only by patterns. Exempt places are left out. Pairings chain, so if B has
  *sonqo* and *sonqu* where A has *sunqu*, those are one word from either start.
- The Shared text step names each word that the text spells in more than one way, and the style
  sheet has it under "Still to decide". That waits until each pattern that the versions differ by in
  that word is decided. Named or not, it's no exception on the sheet, and it gets no offer.
- "Use … throughout" gives all its places one whole spelling: of those in the text, the one with
  most of the chosen forms, or on a tie the first. So a place can lose a chosen form that this
  spelling lacks. Spellings are compared by the word's patterns, or by their letters if those fall
  short.
- That press holds for as long as its spelling is the one that would be suggested. If a later
  choice, exemption or edit changes that, the word is as it would be without the press.

### One word, or two

The two sides of a word difference are different words, unless the teachers say otherwise. The page
can't tell *qullqi* and *qolqe*, which are one word, from *kata* and *qata*, which are two.

- The Shared text step asks when a difference under "Letters that no pattern explains" is settled,
  and the text still has both of its words, spelled differently, exempt places aside. A word that
  has been respelled into one of them counts as that one. It waits until their patterns are decided,
  and never asks about "Different wording".
- Until it's answered, the text isn't decided, and neither word is an exception on the style sheet.
  While it's asked, the sheet has the pair under "Still to decide".
- "They are different words" changes no text. "Use … throughout" gives every place of both words the
  spelling that the text has at that difference, and follows it if a later choice changes it.
- Where that press and another answer, offer or tick disagree about a word, the latest holds. If
  that leaves an earlier pair spelled differently, it's asked about again. So if the text has
  *kata*, and it was chosen against for both *qata* and *cata*, one pair has to be called different
  words, or chosen otherwise.
- Changing the choice at that difference drops the answer, so choosing the first word again asks
  again.

### Presses, and taking them back

- Every press is saved and can be undone. Each place that it changes keeps its own capitals, and is
  in the list of changes.
- Below the shared text is a list of the presses that are in force in this story. It isn't printed,
  and isn't shown when it's empty.
- Each has a button that takes back that one alone, after a reload too. The word is then as it would
  be without the press, and is offered or asked about again. Taking back can be undone.
- A word has one row, however many of its letters were ticked, and "Respell them all" makes a row
  for each word. A respelling or a whole spelling that another press has overruled, so that it makes
  no difference to the text, is listed again once that one is taken back.

### The shape of apostrophes

"Apostrophes" is "As pasted" at first, or else "Straight" (') or "Curly" (’). The choice is saved,
and can be undone.

- A shape reaches every word, in a story with one version or two, whether it was pasted, respelled,
  typed or taken from the other version. It makes no pattern, word difference or proposal, and has
  no bearing on what's decided or kept.
- Exempt words, quotation marks and other punctuation keep their own marks. Once the text has had a
  single quotation mark, so does a mark that ends a word of several letters, since it may close one.
- A word that the shape changes is marked in the text, and has "Apostrophes" among its causes in the
  list of changes. Proposals, offers, questions and presses show the text's words in the shape too.
- The style sheet names the shape in one line, ahead of the conventions. It uses it for the text's
  words, the chosen forms and the neighbors, but not for the other spelling, the exempt entries or
  the groups.

### The style sheet

- A card's neighbors come from either version. The sheet names each as the shared text spells it in
  the pattern's examples, exempt ones aside, whether or not the pattern is decided. If the examples
  vary, each way is named once, and if none has it any more, it keeps the card's name.
- If a neighbor is part of another pattern's form there, the sheet names that whole form, and counts
  it as one letter. So a card's "two letters after «c»" can be the sheet's "after «cc»".
- If a story lacks the pattern of an earlier choice, the sheet says that the choice was made for
  earlier words, and sets no rule there.

### Agreements

Agreements belong to neither side, and change nothing in a story that has two versions. They're
saved, and every change to them can be undone.

- A rule writes our form for another, beside any of its neighbors, which the page calls its places.
  Either form may be no letter. A word gives our spelling for one pasted spelling. Both are kept in
  small letters.
- Adding a second rule for two forms, whichever way it goes, is refused, so that the first isn't
  lost unseen. So is a second word for one pasted spelling.
- Keeping a story's agreements waits until everything is decided. It adds a rule for each convention
  that doesn't hold word by word, with the sheet's neighbors. A rule that's there keeps its own.
- If the sheet has two conventions for the same two forms, and they go the same way, the rule gets
  the neighbors of both. If they go opposite ways, a rule that's there stays, or else the first is
  kept.
- Keeping then adds a word wherever the rules alone would spell one of the text's words otherwise,
  starting from any spelling that counts as that word, by pairing or by an answer. An agreed word
  that disagrees follows the text. Exempt places, exempt spellings and numbers are left out. A
  spelling that the finished text has is kept as it is, even if it was also pasted for another word.
- If keeping would reverse a rule or change an agreed word, the page lists those and asks.
- The agreements file has the agreements, the groups and the exempt entries, but not the shape.
  Opening one asks, and replaces those three. One that's damaged anywhere, or is some other file, is
  refused whole. If you edit it by hand, write its forms, words and groups in small letters, with a
  straight apostrophe.

### A story with one version

Such a story goes in either box, and uses Exempt words, Shared text and Agreements. It starts as
pasted, and the choices from stories with two versions don't touch it. Each word that the agreements
would spell otherwise gets one proposal, and the story is decided once none is open.

- Unless the word is an agreed one, all the rules apply together. Their neighbors are judged in the
  word as pasted, and then once more in the word as respelled.
- A rule leaves letters that are part of its own form already, so «cc» for «c» leaves *ccori*. A
  rule that adds a letter never adds it beside the same one, so to double «c», write «cc» for «c».
- No rule changes only a part of another's own form, whatever that one's neighbors are. With «cc»
  for «q», «k» for «c» leaves *ccori*, and all of a *ccc*.
- Of two changes that overlap, the one that starts first is made, or else the longer, or else that
  of the rule that's listed first. One from the first look always comes before one from the second.
- If the rules would leave nothing of a word, or something that isn't one word, it gets no proposal.
- Accepting a proposal, leaving the word and typing a spelling are presses. Each holds at every
  place of the word, with that place's capitals whatever was typed, and stands if the agreements
  change. It's set aside while its word is exempt.

### The next story, starting over and Undo

- "Next story" erases the texts, and keeps the groups, the exempt entries, the shape, the agreements
  and most choices. A choice carries over wherever A and B have the same two forms again, even with
  other neighbors, so keep each convention on the same side.
- It forgets the presses on proposals. It also forgets each choice about words that only one version
  has, whether it added them, dropped them or left them. That includes *Mana hamun* against *Hamun*,
  which is one difference because the capital moves. Other "Different wording" carries over, even if
  one side is longer.
- Editing a text, pasting over it and opening a story's file forget neither of those, and taking a
  sample forgets no choice.
- "Start over" erases everything, including the agreements and the shape.
- Undo takes back a burst of typing at once. Entering a field, cutting and typing over a selection
  each begin a new one. A reload or a change of language forgets Undo, so "Start over" and "Next
  story" ask first. Opening a story's file doesn't ask, and can be undone.
- Saved work that can't be read is left untouched, even by "Start over", until "Start afresh" is
  confirmed. Meanwhile the page works, and says on every step that it isn't saving. Confirming saves
  what's on the page, and any other tab then shows that in place of its own unsaved work.

## Limits

These stay as they're built. **Every offer and proposal is a guess,** so read it before you press
it.

### Lining up, and patterns

- In a long list of words that look alike, stretches that both versions have may not be lined up. An
  example is 200 words with «q» in A and «cc» in B, where B lacks the first 40. Words can then get
  the wrong partner, which makes false patterns, and a decided text that depends on the starting
  version. Prose hasn't shown it. A long search fails one test on such lists, and a comment there
  says so.
- Neighbors describe this story, and aren't phonology. A short story can suggest a coincidence.
- A true h or q before u and a vowel is taken for part of «hu» or «qu». Then «j» for «h» passes it
  by, and «w» for «hu» doesn't.
- A true «hu» before a consonant isn't recognized. «hu» for «w» writes *huahuqi* for *wawqi*. If
  that's pasted, «j» for «h» proposes *huajuqi*, and «w» for «hu» proposes *wahuqi*.
- A card counts letters as they stand. If both versions have *huk*, that's a counterexample to «w»
  or «hu», with no tick. If both have *huasi*, it's one to «h» or «j», and an exception to «j».

### Quotation marks and apostrophes

- A closing mark that's read as part of a word can be changed or lost with it, and an apostrophe
  that's read as a closing mark is cut off from its group. Both happen in *‘Rumi t’uq’ nin atuq’*,
  and *‘atuq’ nin pa’* is misread too.
- The last mark of *‘q’* and the one in *‘atuq’ta* are read as apostrophes. Such a quotation stays
  open, as one that's never closed does, and takes the mark of the next word that ends in a group.
- A shape changes those two marks, and the one in *1´000*. Exempt the word to keep its mark.

### The shared text

- A word with another suffix is another word, so *qocha* beside *quchapi* goes unnoticed.
- Pairings can join two words. *kata* and *qata* count as one if B has *cata* for both. Exempt one
  to keep them apart.
- Choosing a word can remove a dash, a «¿» or one of two quotation marks, and the list of changes
  has only the words. If A is *Atuq hamun chaypi. —¿Pim kanki?* and B is *Atuq hamun pim kanki*,
  choosing B gives *Atuq hamun pim kanki?*
- An exempt name can be spelled two ways. With *Qosqo* exempt, a *Qusqu* that has no partner stays.
- Exempting a name exempts the ordinary word too. With *Quri* exempt, *quri* ("gold") isn't
  respelled.
- An exemption doesn't find a name that's broken over two lines.
- After a whole spelling of a word that had three, the style sheet can give an example that lacks
  the form. If A has *Hanak* and *hanacc* where B has *hanaq*, "Use «Hanak» throughout" leaves
  *hanak* as an example of «cc».

### Proposals

- Rules see letters, and not sounds, suffixes or names. «o» for «u» after «q» proposes *Qoispe* for
  *Quispe*, and «s» for «k» two letters after «ch» proposes *Chasranchis* for *Chakranchik*.
- A rule from a short story lacks neighbors, so *urqu* becomes *urqo*. A neighbor is matched by
  whole letters, so "after «q»" isn't after «qh» or «q'».
- An agreed word doesn't cover its suffixes, so *orqo* for *urqu* does nothing for *urquman*.
- One spelling is one word, so two words that are spelled alike get the same proposal.
- There are two looks and no third, so a finished text may get proposals until it's been kept.
- A decided story with one version can still spell a word two ways, as when *quri* is left beside
  *qori*.

### Keeping and editing agreements

- Keeping a story that still has an offer, such as *Quwi → Qowi*, adds "«quwi» stays as it is"
  without asking.
- A chosen word isn't kept unless the teachers were asked, and said that the two are one word. So
  after *qelqasqa* was chosen over *qillqasqa*, a later story can be proposed *qellqasqa*.
- Reversing a rule doesn't ask about the words that were kept with it. If *sonqo* was kept with «o»,
  and a story that lacks it is kept with «u», *sunqu* and *sonqo* are each proposed for the other.
- A rule stays, unasked, when its choice is reversed to one that holds word by word. Keep the sample
  "Three or five vowels" with «q» for «p» and then with «p», and *Wasip → Wasiq* is still proposed.
- When a rule is added, "Add a place" leaves the first row at "Anywhere". Unless that row is changed
  or removed, the rule holds anywhere, and the place that was typed is dropped without a word.

### Speed

In Chromium, comparing 500 words took 0.3 seconds, and 5,000 took 2. With 5,000 words and 160
presses, one more took 0.4, and so did choosing a shape. One version of 5,000 words took 1.2 to show
its 1,500 proposals, up to 0.2 for a press, 0.7 to accept them all and 0.3 to keep. It's slower
where the versions differ more. With 35 patterns and 531 word differences, 5,000 words took 10
seconds to compare, and 5 to take back one of 202 presses. Two unrelated texts of that size took 10
to compare.

## The code

    stet test       # runs the tests
    stet prove      # proves the claims
    stet release    # writes the site to site/dist, to be served at the top of a site

`site/src/rules/` works everything out, and has no vars or views. `site/src/workspace.stet` has the
state, and `site/src/views/` draws the steps. `site/catalogs/es.json` has the Spanish, and `stet
build` lists what it lacks. The tests of the rules and of the views each share a `helpers.tests`,
and `site/src/views/journeys.tests` follows this file's example.

A story with two versions goes through these files of `rules/`, in this order:

1. **Reading.** `letters` gives each character a key to be compared by, `quotes` finds the closing
   quotation marks, `groups` joins characters into letters, and `tokens` makes words and gaps.
2. **Pairing.** `pairs` has `matching` find each word's partner by its `sounds`. `letter_alignment`
   lines up the two as `columns`.
3. **Pairing again.** `patterns` finds the exchanges that recur, and the words are paired again by
   those, with `pattern_alignment`. That's repeated until the same exchanges come up again.
4. **Comparing.** `patterns` gathers the evidence, with `sites` and `neighbors`, and `offers` works
   out how each word could be respelled. The result is a `comparison`, which depends on no choice.
5. **Settling.** `settling` applies the `choices` in four `stages`, each with a type of its own:
   `chosen_forms`, `whole_spellings`, `answers` and `breaks`. Each has the text as `places`.
6. **Writing.** `writing` joins the places, and `shapes` gives their apostrophes one shape.

The steps then read the settled text. `progress` says what's open, from `split_words` and
`lookalikes`. `loose_ends` has the offers, `ticks` the cards' boxes, `presses` what can be taken
back, `changes` the list of changes, and `conventions` the style sheet. `keeping` turns a finished
story into `agreements`.

A story with one version is read and written in the same way. In between, `agreed_spelling` applies
the agreements to each word, and `proposals` makes the places. Its rules and the offers both ask
`form_reading` where letters are read as a form.

In the code, a *place* is a word or gap of the shared text, a *span* is a run of letters, a *site*
is a run of columns, and a *position* is where a neighbor stands. A `spec fn` or a test's slow model
may look like the code that it checks. They're kept apart, so that one slip can't change both. To
see what's proved, start with the claims on `compare`, the four stages, `settle_story`,
`shared_text`, `is_all_decided`, `by_rules`, `settle_alone` and `keep`.

The page uses Stet's look, tabs, dialog, toasts, MultiSelect, uploads, icons, data_table and undo.
It leaves out diff_view, which shows one text as removed and the other as added, and marks whole
words. Here the versions are equals, and are compared by the teachers' own letters. Agreed words are
in a data_table. Rules and proposals are plain lists, as the offers are, so that "Accept all" takes
nothing that's on another page or hidden by a search.
