# Reviews

These describe the page as it was at each commit. The owner has since settled all that they raise:
each thing is either mended, or is under "Known limits" in README.md.

## 2027-01-08, at 69737c0

Three bugs, all seen in the built page in Chromium. Each case starts with nothing saved, and has the
usual groups. "Alone" means with the other box empty.

### What I tried

- Both samples, decided each way, kept, and then used on stories with one version.
- Quotation marks of several kinds, each shape of apostrophe, capitals, and exempt words beside
  marks and footnotes.
- About 350 generated stories, with random choices, ticks, offers and answers. Every one could be
  finished. Offers and "throughout" buttons wrote what they showed, the sheet's words were the
  text's, keeping twice changed nothing, and taking every press back after a reload restored the text.
- Versions that lack a long start, middle or end. All but a few of the shared words were paired.
- Story files with a byte order mark, CRLF or another encoding, and agreements files that were cut
  short or had a rule or word twice. Two tabs at once, and Undo after a file replaced the story.
- Stories of 10,000 words. Steps took under 5 seconds. The slowest press was "Respell them all", at
  9 seconds for 4,569 words.

### Bugs

**1. A closing quotation mark is taken as part of the word, and is then deleted, or hides the word.**

- *Input:* A is `‘Hamuy, atuq’ nispa. ‘…Manam’ nin. Atuq sutiyuq munaq.` and B is
  `“Hamuy, atoq” nispa. “…Manam” nin. Atoq sutiyoq munaq.` Choose «o», and B's word at any difference.
- *Right:* No word difference, and the text starts `‘Hamuy, atoq’ nispa.` README.md says that the
  mark that closes *‘atuq’* is punctuation, and that the text has the starting version's
  punctuation. Without the `…`, that's what happens.
- *Seen:* *atuq’* and *atoq* are a word difference. The text starts `‘Hamuy, atoq nispa.`, with the
  quotation never closed, and everything is decided. With the two kinds of quotation mark swapped,
  it gains a mark: `“Hamuy, atoq’” nispa.`
- *With one version:* Add the rule «o» for «u» before «q», paste
  `‘Hamuy, atuq’ nispa. ‘…Manam’ nin. Atuq hamun.` alone, and accept all. Both places should become
  *atoq*. The text has *atuq’* and *Atoq*, and everything is decided. So it does with
  `‘—Hamuy, atuq’` or `‘“Hamuy” nin atuq’` as the quotation. The rule «q» for «q'» deletes the
  closing mark from `‘Q’illu atuq’ nispa. ‘…Manam’ nin.`

**2. Kept agreements propose to undo their own spelling.**

- *Input:* Take the sample "Spanish-style letters", choose B for every pattern and word, and keep its
  agreements. They include «hu» for «w» and «qu» for «k». After "Next story", paste
  `Huarmi huasipi quiru. Huahua.` alone.
- *Right:* No proposal. That's the spelling that the teachers just agreed, and the one that the page
  itself proposes for *Warmi*, *wasipi* and *kiru*.
- *Seen:* *Huarmi → Juarmi*, *huasipi → juasipi*, *quiru → ccuiru* and *Huahua → Juajua*, which
  neither convention writes. The text isn't decided, and "Accept all" gives
  `Juarmi juasipi ccuiru. Juajua.` With `hu`, `qu` and `cc` declared first, the three words with
  «hu» get the same proposals.
- README.md calls a proposal a guess, and promises only that a rule leaves its own form. But it
  doesn't list this limit, and the page's own sample leads straight to it.

**3. A declared group is split, after a quotation that's already closed.**

- *Input:* Add the rule «cc» for «q» anywhere, and paste `‘Hamuy’ nin. Rumi t’uq’ nin.` alone.
- *Right:* No proposal, as when *Hamuy* has no quotation marks. `q'` is declared, SPEC.md says that
  a group is never split, and README.md says that one keeps its apostrophe with no quotation open.
- *Seen:* It proposes *t’uq → t’ucc*, and accepting writes `t’ucc’`. This needs a word that ends in
  an ejective, so it should be rare.

### For the owner to decide

README.md allows each of these. I tried them, and each could hurt.

1. **Should a shape leave the marks around a letter?** With "Straight", `‘k’ ‘ch’ ‘atuq’ta` becomes
   `‘k' ‘ch' ‘atuq'ta`, and `1´000,000` becomes `1'000,000`. The ticket says that quotation marks
   stay, and a spelling lesson may well quote its letters.
2. **Should a word choice carry over to another story?** Choose B's extra *mana* ("not") in one story.
   In the next, `Wawa mikhun.` beside `Wawa mana mikhun.` comes out with *mana*, and is already
   decided. Within a story, too, one press settles every place, and the card shows just the first.
3. **Should a word choice take punctuation with it?** A is `Atuq hamun chaypi.`, a new paragraph, and
   `—¿Pim kanki? —nin.` B is `Atuq hamun pim kanki nin`. Choosing B's word gives
   `Atuq hamun pim kanki? —nin.` The list of changes has only the words.
4. **Should an untaken offer be kept as an agreed word?** Keep a story that still offers
   *Quwi → Qowi*. That adds "«quwi» stays as it is" without asking, so later stories get a proposal
   for *quwita* and none for *Quwi*.
5. **Should reversing a rule ask about the words that were kept with it?** Keep a story with «o» and
   *sonqo*, and then one with «u» that lacks that word. Only the rule is asked about.
   `sunqu sonqo` alone then gets both *sunqu → sonqo* and *sonqo → sonqu*.
6. **Should an exempt name be spelled one way?** Exempt B's *Qosqo*, and start from A, which has
   *Qusqu* once with that partner and once without. The finished text has *Qosqo* and *Qusqu*.

## 2027-01-08, at 6341d4e

A second look at the same code, away from what the review above covered. Its bugs and questions are
still open. Four more bugs, all seen in the built page in Chromium. Each case starts with nothing
saved, and has the usual groups. "The Spanish sample" is "Spanish-style letters".

### What I tried

- About 230 generated stories by writers who mix several conventions, with ticks, answers and a group
  declared midway. I checked the sheet's words against its rules, and opened each story's agreements
  file after "Start over". That found bug 3. Every file came back as it was written.
- 96 stories with odd characters, such as ligatures, emoji, NUL and direction marks. With no choices
  the text was the starting version's, the download was the text, and a kept text got no proposal.
- Sentences that only one version has, moved sentences, refrains, word lists and two unrelated texts.
- Dead keys and composed typing, pasting text that comes with a picture, double clicks, and typing
  the same exempt word or group twice. Agreements files with a misspelled field were refused.
- Spanish on a narrow phone, printing in dark mode, full storage, and Back after a change of language
  with choices made in between. Nothing was lost without a notice.
- 5,000 words with 35 patterns and 531 word differences. Comparing took 10 seconds, and with 202
  presses in force, taking one back took 5.

### Bugs

**1. Words that already have the chosen spelling are offered one that nobody writes.**

- *Input:* Take the Spanish sample, and add the line `Huk hukucha puñun.` to A alone. Choose A for
  every pattern and word.
- *Right:* No offer, and no exception to «w». The text is A's, and the story itself pairs these very
  words with *Juc* and *jucucha*, so their «hu» isn't B's way of writing «w».
- *Seen:* The Shared text step offers *Huk → Wk* and *hukucha → wkucha*. With nothing pressed, the
  sheet has both words as exceptions to "We write «w» where others write «hu»". After "Respell them
  all", the only whole spellings on offer are «Wk» and «wkucha». Pressing them gives
  `Wk tutas wkucha wasinmanta lluqsisqa.`, and everything is decided.
- README.md calls an offer a guess, but *huk* ("one", "a") is in most stories. Unlike bug 2 above,
  this needs no agreements. With `hu` and `cc` declared, there's no such offer.

**2. A short word that differs only by the story's patterns is called "Different wording", and the
finished text can spell it two ways.**

- *Input:* Take the Spanish sample. Add `Huk qawaq hamun. Chay qawaq puñun.` to A, and
  `Juc ccahuacc jamun. Chay qawaq puñun.` to B. Choose B for every pattern and word.
- *Right:* *qawaq* and *ccahuacc* differ only by «q» or «cc» and «w» or «hu», which are the story's
  two commonest patterns. SPEC.md has those settled once, apart from true word differences. The word
  should be named as spelled two ways, as it is with *qawan* and *ccahuan* in their places.
- *Seen:* The pair is under "No pattern accounts for these", as "Different wording". The text ends
  `Juc ccahuacc jamun. Chay qawaq puñun.`, nothing is offered or asked, and everything is decided.
- *waqaq* and *huaccacc*, *wiqi* and *huecce*, and *quq* and *ccocc* are "Different wording" too.
  *Atuqqa* and *Atocccca* are "Letters that no pattern explains". Declaring `cc` and `hu` pairs them,
  but then *Huk* and *Juc* are "Different wording".

**3. The style sheet gives, as an example of a form, a word that doesn't have it.**

- *Input:* A is `Hanak ccara ccata ccasa kallu kaspi hanacc.` and B is
  `Hanaq qara qata qasa qallu qaspi hanaq.` Choose «cc» and «k», and press "Use «Hanak» throughout".
- *Right:* The examples of «cc» are *ccara*, *ccata* and *ccasa*, as they are when starting from B.
- *Seen:* "We write «cc» where others write «q»" also has the example "hanak (also hanaq)", on screen
  and in the download. It takes a word with three spellings, and ten of the generated stories had it.

**4. In a long list of words with «q», words that both versions have aren't lined up.**

- *Input:* A has 60 lines: each of *qucha quri qusa qaqa qara qallu quncha qulla qata qasa qincha
  qiru* bare, and then with *-ta*, *-pi*, *-man* and *-manta*. B is the same without the first ten
  lines, and with «cc» for every «q».
- *Right:* One word difference, for the ten lines. That's so with 55 lines, or with `cc` declared.
- *Seen:* The five lines of *quncha* and *ccuncha* are a second one, as "Different wording". In a
  list of 200 where B lacked the first 40, stretches of 30, 20 and 10 shared words weren't lined up.
  Prose that lacked as much had no such stretch, so this should be rare.

### For the owner to decide

README.md allows each of these, or doesn't say. I tried them, and each could hurt.

1. **Should a chosen word be kept with the agreements?** In "Three or five vowels", choose B
   throughout, which takes *qelqasqa* over *qillqasqa*, and keep it. The page never asks whether those
   are one word, so the choice isn't kept. `qillqasqa qelqasqa` alone is then finished as
   `qellqasqa qelqasqa`, with a spelling that neither version had.
2. **Should a rule stay after its choice is reversed?** Keep that same story, choose «p» in place of
   «q», and keep it again. The page asks about two words. Since «p» holds word by word, the rule «q»
   for «p» stays unasked, and a later story gets *Wasip → Wasiq*.
3. **Should exempting a name exempt the ordinary word too?** Names such as *Quri*, *Sisa* and
   *Quyllur* are ordinary words. Tick *Quri* under "These look like names", and choose «o». *quri*
   ("gold") stays beside *qocha* and *qollqita*, though B has *qori*, and everything is decided.
4. **Should "Add a place" replace "Anywhere"?** In a new rule, press it, type `q` beside "After", and
   save. The first row still says "Anywhere", so the typed place is dropped without a word, and the
   rule is «o» for «u» anywhere.
