// What can be wrong with a variant in a market.
import json { Json }
import ./family { Attribute }
import ./language { Language }

// The cases are in order from worst to best.
pub type Status = blocked | limited | ready

pub Status is Json

pub type Flaw =
  | missing
  | invalid(text: Text)
  | untranslated(text: Text, language: Language)
  | too_long(limit: Int, translation: Language?)

// Something that's wrong with a variant's own details, whatever the other variants have.
pub data Gap { attribute: Attribute, flaw: Flaw, blocks: Bool }
