// What technicians write down about a machine. A form shows the message that follows each `where`.

pub type Name = Text
  where not it.is_blank() and it.char_count() <= 80, "Enter a name of up to 80 characters."

pub type Paragraph = Text where it.char_count() <= 2_000, "Keep this to 2,000 characters."

pub data GuideDetails { machine: Name, summary: Paragraph }

// Customers can only start a case from a guide that's published.
pub data Guide { details: GuideDetails, is_published: Bool = false }
