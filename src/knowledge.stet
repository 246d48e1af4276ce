// What technicians write down about a machine. A form shows the message that follows each `where`.

pub type Name = Text
  where not it.is_blank() and it.char_count() <= 80, "Enter a name of up to 80 characters."

pub type Paragraph = Text where it.char_count() <= 2_000, "Keep this to 2,000 characters."

pub data GuideDetails { machine: Name, summary: Paragraph }

// Customers can only start a case from a guide that's published.
pub data Guide { details: GuideDetails, is_published: Bool = false }

pub data FaultDetails { name: Name, fix: Paragraph }

// Cases and counts refer to a fault, so it's never deleted. One that's retired is left out of new
// cases.
pub data Fault { id: Text, details: FaultDetails, is_retired: Bool = false }

pub type Question = Text
  where not it.is_blank() and it.char_count() <= 200, "Ask a question of up to 200 characters."

pub type Minutes = Int where 1 <= it <= 1_440, "Enter whole minutes, from 1 to 1,440."

pub data CheckDetails { question: Question, instructions: Paragraph, minutes: Minutes }

// What a check would show if the machine had a certain fault.
pub type Outcome = yes | no | either

// Cases know a check by its id, so it's never deleted. One that's retired is offered in no case.
pub data Check {
  id: Text,
  details: CheckDetails,
  outcomes: Map<Text, Outcome> = Map(),  // by fault id
  is_retired: Bool = false,

  // This shows that the question has changed, even if it was then changed back.
  question_revision: Int = 0,
}

// A fault that nobody has thought about yet must not be ruled out, so it could give either answer.
pub fn Check.outcome(self, fault_id: Str) -> Outcome {
  claim if result != :either { @outcomes.get(fault_id) == result }
  claim if @outcomes.get(fault_id) is some(listed) { result == listed }

  @outcomes.get(fault_id) else :either
}
