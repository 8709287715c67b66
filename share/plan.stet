// What an organizer decides about a year's review. A form shows the message after each `where`.
import time

// People nominate and managers approve in both open stages, but only rate in the second.
pub type Stage = nominating | rating | closed

pub type SkillName = Text
  where not it.is_blank() and it.char_count() <= 40, "Name the skill in up to 40 characters."

pub type SkillDescription = Text where it.char_count() <= 200, "Keep this to 200 characters."

// The id only tells the rows apart while they're being edited.
pub data Skill { key id: Int, name: SkillName, description: SkillDescription = "" }

pub const max_skills = 12

pub type Skills = List<Skill> where 1 <= it.size <= max_skills, "List from 1 to 12 skills."

// How many forms about colleagues someone may be given. Their own doesn't count.
pub type Limit = Int where 0 <= it <= 50, "Choose a limit from 0 to 50."

// How far someone's own rating may be from their colleagues' average before it's marked.
pub table Threshold | tenths: Int | label: Str {
  half              | 5           | "0.5 points"
  one               | 10          | "1 point"
  one_and_a_half    | 15          | "1.5 points"
  two               | 20          | "2 points"
}

pub data Plan {
  skills: Skills,
  threshold: Threshold,
  usual_limit: Limit,
  nominations_due: time.Date,
  ratings_due: time.Date,
}
