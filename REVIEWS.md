# Reviews

## 2027-01-08, at 69737c0

Three bugs, all seen in the built page in Chromium. Each case starts with nothing saved, and has the
usual groups. "Alone" means with the other box empty.

### What I tried

- Both samples, decided each way, kept, and then used on stories with one version.
- Quotation marks of several kinds, each shape of apostrophe, capitals, and exempt words beside
  marks and footnotes.
- About 350 generated stories, with random choices, ticks, offers and answers. Every one could be
  finished. Offers and "throughout" buttons wrote what they showed, the sheet's words were the
  text's, keeping twice changed nothing, and taking every press back after a reload restored the text.
- Versions that lack a long start, middle or end. All but a few of the shared words were paired.
- Story files with a byte order mark, CRLF or another encoding, and agreements files that were cut
  short or had a rule or word twice. Two tabs at once, and Undo after a file replaced the story.
- Stories of 10,000 words. Steps took under 5 seconds. The slowest press was "Respell them all", at
  9 seconds for 4,569 words.

### Bugs

**1. A closing quotation mark is taken as part of the word, and is then deleted, or hides the word.**

- *Input:* A is `‘Hamuy, atuq’ nispa. ‘…Manam’ nin. Atuq sutiyuq munaq.` and B is
  `“Hamuy, atoq” nispa. “…Manam” nin. Atoq sutiyoq munaq.` Choose «o», and B's word at any difference.
- *Right:* No word difference, and the text starts `‘Hamuy, atoq’ nispa.` README.md says that the
  mark that closes *‘atuq’* is punctuation, and that the text has the starting version's
  punctuation. Without the `…`, that's what happens.
- *Seen:* *atuq’* and *atoq* are a word difference. The text starts `‘Hamuy, atoq nispa.`, with the
  quotation never closed, and everything is decided. With the two kinds of quotation mark swapped,
  it gains a mark: `“Hamuy, atoq’” nispa.`
- *With one version:* Add the rule «o» for «u» before «q», paste
  `‘Hamuy, atuq’ nispa. ‘…Manam’ nin. Atuq hamun.` alone, and accept all. Both places should become
  *atoq*. The text has *atuq’* and *Atoq*, and everything is decided. So it does with
  `‘—Hamuy, atuq’` or `‘“Hamuy” nin atuq’` as the quotation. The rule «q» for «q'» deletes the
  closing mark from `‘Q’illu atuq’ nispa. ‘…Manam’ nin.`

**2. Kept agreements propose to undo their own spelling.**

- *Input:* Take the sample "Spanish-style letters", choose B for every pattern and word, and keep its
  agreements. They include «hu» for «w» and «qu» for «k». After "Next story", paste
  `Huarmi huasipi quiru. Huahua.` alone.
- *Right:* No proposal. That's the spelling that the teachers just agreed, and the one that the page
  itself proposes for *Warmi*, *wasipi* and *kiru*.
- *Seen:* *Huarmi → Juarmi*, *huasipi → juasipi*, *quiru → ccuiru* and *Huahua → Juajua*, which
  neither convention writes. The text isn't decided, and "Accept all" gives
  `Juarmi juasipi ccuiru. Juajua.` With `hu`, `qu` and `cc` declared first, the three words with
  «hu» get the same proposals.
- README.md calls a proposal a guess, and promises only that a rule leaves its own form. But it
  doesn't list this limit, and the page's own sample leads straight to it.

**3. A declared group is split, after a quotation that's already closed.**

- *Input:* Add the rule «cc» for «q» anywhere, and paste `‘Hamuy’ nin. Rumi t’uq’ nin.` alone.
- *Right:* No proposal, as when *Hamuy* has no quotation marks. `q'` is declared, SPEC.md says that
  a group is never split, and README.md says that one keeps its apostrophe with no quotation open.
- *Seen:* It proposes *t’uq → t’ucc*, and accepting writes `t’ucc’`. This needs a word that ends in
  an ejective, so it should be rare.

### For the owner to decide

README.md allows each of these. I tried them, and each could hurt.

1. **Should a shape leave the marks around a letter?** With "Straight", `‘k’ ‘ch’ ‘atuq’ta` becomes
   `‘k' ‘ch' ‘atuq'ta`, and `1´000,000` becomes `1'000,000`. The ticket says that quotation marks
   stay, and a spelling lesson may well quote its letters.
2. **Should a word choice carry over to another story?** Choose B's extra *mana* ("not") in one story.
   In the next, `Wawa mikhun.` beside `Wawa mana mikhun.` comes out with *mana*, and is already
   decided. Within a story, too, one press settles every place, and the card shows just the first.
3. **Should a word choice take punctuation with it?** A is `Atuq hamun chaypi.`, a new paragraph, and
   `—¿Pim kanki? —nin.` B is `Atuq hamun pim kanki nin`. Choosing B's word gives
   `Atuq hamun pim kanki? —nin.` The list of changes has only the words.
4. **Should an untaken offer be kept as an agreed word?** Keep a story that still offers
   *Quwi → Qowi*. That adds "«quwi» stays as it is" without asking, so later stories get a proposal
   for *quwita* and none for *Quwi*.
5. **Should reversing a rule ask about the words that were kept with it?** Keep a story with «o» and
   *sonqo*, and then one with «u» that lacks that word. Only the rule is asked about.
   `sunqu sonqo` alone then gets both *sunqu → sonqo* and *sonqo → sonqu*.
6. **Should an exempt name be spelled one way?** Exempt B's *Qosqo*, and start from A, which has
   *Qusqu* once with that partner and once without. The finished text has *Qosqo* and *Qusqu*.
