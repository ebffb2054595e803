// The particles, and what one makes of the word before it.
import ./lexicon { Reading }

// What follows the final word: it ends a statement, ends a question, or joins another clause.
// Before a `na_conjunction`, a noun's or na-adjective's だ is written な.
pub type Role = statement | question | conjunction | na_conjunction

pub const final_particles: List<(Text, Role)> = [
  ("", :statement),
  ("よ", :statement),
  ("ね", :statement),
  ("ねえ", :statement),
  ("よね", :statement),
  ("わ", :statement),
  ("わよ", :statement),
  ("わね", :statement),
  ("か", :question),
  ("かね", :question),
  ("が", :conjunction),
  ("し", :conjunction),
  ("から", :conjunction),
  ("からね", :conjunction),
  ("けど", :conjunction),
  ("けどね", :conjunction),
  ("けれど", :conjunction),
  ("けれども", :conjunction),
  ("ので", :na_conjunction),
  ("のでね", :na_conjunction),
  ("のに", :na_conjunction),
  ("のにね", :na_conjunction),
]

// The particles that come between the words of a sentence.
pub const case_particles: List<Text> = ["は", "が", "を", "に", "で", "と", "も", "へ", "の"]

// With no particle, any of these among the closing marks makes the sentence a question.
const question_marks: List<Text> = ["?", "？", "﹖", "︖", "⁇", "⁈", "⁉", "‽", "❓", "❔"]

// The role of closing marks that follow no particle.
pub fn role_of_marks(marks: Str) -> Role {
  // The claims on a sentence use this function, so these hold it to its meaning.
  claim if marks.bytes.contains("?") or marks.bytes.contains("？") { result == :question }
  claim result == :statement or any mark in question_marks { marks.bytes.contains(mark) }
  claim result is :statement | :question

  if question_marks.any(mark => marks.contains(mark)) { :question } else { :statement }
}

// In 東京から and 食べてから the word isn't a predicate, and making it one would change the
// meaning.
pub fn can_precede(reading: Reading, role: Role) -> Bool {
  if role is not :conjunction | :na_conjunction { return true }
  not (reading.is_bare_noun() or reading.chain.last() is some(:te | :without))
}
