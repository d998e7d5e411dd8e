// The labels of the cutoffs. Each has a lane to itself, so none can cover another at any width.
import ../rules/cutoffs { Cutoff }

// This many fit under the take-home curve's title.
const lanes = 8

// One label, which stands for the cutoffs whose positions are in `from..to`.
pub data Flag { from: Size, to: Size }

// Gives each cutoff a flag, and then joins the closest neighbors until there's a lane for each.
pub fn flags_for(cutoffs: [Cutoff]) -> List<Flag> {
  claim never panics
  claim result.size == min(cutoffs.size, lanes)
  claim covers_once(result, cutoffs.size)

  var flags = List.filled_by(cutoffs.size, at => Flag { from: at, to: at + 1 })
  while flags.size > lanes {
    pairs = List.filled_by(flags.size - 1, at => at)
    left = pairs.min_by(at => cutoffs[flags[at + 1].to - 1].salary - cutoffs[flags[at].from].salary)
      else panic("there are no neighbors to join")
    flags[left].to = flags[left + 1].to
    _ = flags.remove(left + 1)
  }

  flags
}

// No flag is empty, each starts where the one before it ends, and the last ends at `count`.
spec fn covers_once(flags: [Flag], count: Int) -> Bool {
  (flags.last()?.to else 0) == count and every at, flag in flags {
    flag.from < flag.to and flag.from == (if at == 0 { 0 } else { flags[at - 1].to })
  }
}
