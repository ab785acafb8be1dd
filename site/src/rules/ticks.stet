// The boxes on a pattern's card, each of which carries the chosen form over to a counterexample.
import ./choices { Choices, Extension, Ruling }
import ./comparison { Comparison, Passage }
import ./offers { Offer }
import ./patterns { Evidence }
import ./sides { Side }
import ./sources { has_exempt, source_of }

// Whether an exemption keeps this evidence's word out of every pattern's reach.
pub fn is_held(found: Comparison, choices: Choices, evidence: Evidence) -> Bool {
  passage = found.passages[found.words[evidence.word].passage]
  has_exempt(passage, source_of(passage, choices), choices)
}

// Returns the offer that a ruling makes at a counterexample, and what taking it has to save. That's
// first for the word that's in the text, and then for its other spelling, in case the text is
// started from that.
pub fn offer_at(
  found: Comparison,
  choices: Choices,
  evidence: Evidence,
  ruling: Ruling,
) -> (Offer, List<Extension>)? {
  if is_held(found, choices, evidence) { return none }
  passage = found.passages[found.words[evidence.word].passage]
  source = source_of(passage, choices)
  offer = try offer_in(passage, source, evidence, ruling)
  var extensions: List<Extension> = [offer.extension(passage.tokens.get(source)[0])]
  if passage.kind == :spelling and offer_in(passage, source.other(), evidence, ruling) is some(it) {
    extensions.push(it.extension(passage.tokens.get(source.other())[0]))
  }

  (offer, extensions)
}

fn offer_in(passage: Passage, side: Side, evidence: Evidence, ruling: Ruling) -> Offer? {
  span = evidence.site.span_in(passage.columns, side)
  passage.offers.get(side).first_where(it => it.ruling == ruling and it.span == span)
}
