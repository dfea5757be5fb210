// The delivered messages that a reviewer failed, and what was done about each.
import server/store

pub data Waiver { reviewer: Text, reason: Text, at: Moment }

pub type Settlement =
  | corrected(by: Int)  // the number of the correction that was delivered
  | waived(Waiver)

// `sample` and `place` lead to its verdict. Its order is a count and not a time, since two fails
// may have the same time, and the clock may be set back.
pub data Finding {
  adviser: Text,
  sample: Int,
  place: Int,
  order: Int,

  // A page's cursor shows this to the adviser, so it counts only their own findings.
  own_order: Int,
  settlement: Settlement? = none,
}

pub type FindingStatus = open | correcting | corrected | waived

// `correcting` isn't stored, so a finding is open again however its correction leaves the line.
pub fn Finding.status(self, has_waiting_correction: Bool) -> FindingStatus {
  match @settlement {
    none => if has_waiting_correction { :correcting } else { :open }
    some(:corrected(_)) => :corrected
    some(:waived(_)) => :waived
  }
}

pub data FindingIndexes {
  adviser: store.Index<Text>,
  unsettled: store.Index<Int>,
  unsettled_of_adviser: store.Index<(Text, Int)>,
  unsettled_in_sample: store.Index<Int>,
}

pub FindingIndexes is store.Indexes<(Text, Int), Finding> {
  fn add_keys(edit self, _key: (Text, Int), finding: Finding) {
    @adviser.add(finding.adviser)
    if finding.settlement is not none { return }
    @unsettled.add(finding.order)
    @unsettled_of_adviser.add((finding.adviser, finding.own_order))
    @unsettled_in_sample.add(finding.sample)
  }
}

// By the conversation and number of the message that failed.
pub type Findings = store.Table<(Text, Int), Finding, store.InMemory, FindingIndexes>
