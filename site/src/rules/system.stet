// A tax system is the whole set of rules that someone can edit.
import json { Json }
import ./bands { Band, Schedule }
import ./reliefs { Relief }

// A contribution is charged on salary, before the pension comes off. Its band's top is its cap.
pub data Contribution { name: Text, band: Band }

pub data System {
  allowances: List<Relief> = [],
  schedule: Schedule,
  contributions: List<Contribution> = [],
  credits: List<Relief> = [],
}

pub System is Json
