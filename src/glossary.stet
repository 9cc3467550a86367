// What supervisors have said about words: which mean the same, which are everyday, and which say
// nothing.
import json { Json }
import sql { Row }
import ./contents

pub type Kind = same | everyday | ignored
pub Kind is Json
pub Kind is Row

const longest_term = 4

pub type Term = Text
  where it.char_count() <= 80, "must be at most 80 characters",
    1 <= contents.words_of(it).size <= longest_term,
    "must have 1 to 4 words, apart from counts and filler"

pub type Terms = List<Term> where 1 <= it.size <= 20, "must have 1 to 20 terms"

// Its terms are as they were typed.
pub data Entry { id: Int, kind: Kind, terms: List<Text> }
pub Entry is Json
pub Entry is Row
