// Builds and unwinds stacked Japanese verb and adjective endings, and switches a sentence or a
// whole message between plain and polite speech. Start from `Word` to build, and `Lexicon` for the
// rest.

pub module

import ./src/grammar
import ./src/lexicon
import ./src/message
import ./src/politeness
import ./src/sentence
import ./src/word

pub type Ending = grammar.Ending

pub type Word = word.Word
pub type WordClass = word.WordClass
pub type InvalidBase = word.InvalidBase
pub type NotAccepted = word.NotAccepted
pub type InvalidIrregular = word.InvalidIrregular

pub type Lexicon = lexicon.Lexicon
pub type Reading = lexicon.Reading

pub type Politeness = politeness.Politeness
pub type CannotSwitch = sentence.CannotSwitch

pub type SwitchedMessage = message.SwitchedMessage
pub type LeftSentence = message.LeftSentence
pub type WhyLeft = message.WhyLeft
