// A tax system is the whole set of rules that someone can edit.
import json { Json }
import ./bands { Band, Schedule }
import ./reliefs { Relief }

// A system has at most this many rules of each kind, so a link from a stranger can't stall the
// page.
pub const max_rules = 8

// A name that's typed, or that comes in a link, has at most this many characters.
pub const max_name_length = 40

// A contribution is charged on salary and bonus, before the pension comes off. Its band's top is
// its cap.
pub data Contribution { name: Text, band: Band }

pub data System {
  allowances: List<Relief> = [],
  schedule: Schedule,
  contributions: List<Contribution> = [],
  credits: List<Relief> = [],
}
  where allowances.size <= max_rules
    and contributions.size <= max_rules
    and credits.size <= max_rules

pub System is Json

pub fn System.shorten_names(edit self) {
  for edit rule in @allowances { rule.name = rule.name.first_chars(max_name_length) }
  for edit rule in @contributions { rule.name = rule.name.first_chars(max_name_length) }
  for edit rule in @credits { rule.name = rule.name.first_chars(max_name_length) }
}
