// A tax system is the whole set of rules that someone can edit.
import json { Json }
import ./bands { Band, Schedule }
import ./reliefs { Relief }

// A system has at most this many rules of each kind, so a link from a stranger can't stall the
// page.
pub const max_rules = 8

// A contribution is charged on salary, before the pension comes off. Its band's top is its cap.
pub data Contribution { name: Text, band: Band }

pub data System {
  allowances: List<Relief> = [],
  schedule: Schedule,
  contributions: List<Contribution> = [],
  credits: List<Relief> = [],
}
  where allowances.size <= max_rules
    and contributions.size <= max_rules
    and credits.size <= max_rules

pub System is Json
