// What can be wrong with a variant in a market.
import json { Json }
import ./family { Attribute, Sku }
import ./language { Language }

// The cases are in order from worst to best.
pub type Status = blocked | limited | ready

pub Status is Json

pub type Flaw =
  | missing
  | invalid(text: Text, is_unclear: Bool)
  | untranslated(text: Text, language: Language)
  | too_long(limit: Int, translation: Language?)

// Something that's wrong with a variant's own details, whatever the other variants have.
pub data Gap { attribute: Attribute, flaw: Flaw, blocks: Bool }

// Something that's wrong between a variant and the rest of its family. It always blocks.
pub type Conflict =
  | outsider(attribute: Attribute, own: Text, listed: Text)  // It belongs in a separate listing.
  | twin(other: Sku, translation: Language?)  // It has the other's choices.
  | repeated(attribute: Attribute, other: Sku)  // It shares a value that must be distinct.
