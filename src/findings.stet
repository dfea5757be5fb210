// The delivered messages that a reviewer failed, and what was done about each.
import server/store

pub data Waiver { reviewer: Text, reason: Text, at: Moment }

pub type Settlement = waived(Waiver)

// `sample` and `place` lead to its verdict. Its order is a count and not a time, since two fails
// may have the same time, and the clock may be set back.
pub data Finding {
  adviser: Text,
  sample: Int,
  place: Int,
  order: Int,

  // A page's cursor shows this to the adviser, so it counts only their own findings.
  own_order: Int,
  settlement: Settlement? = none,
}

pub type FindingStatus = open | waived

pub fn Finding.status(self) -> FindingStatus {
  match @settlement {
    none => :open
    some(:waived(_)) => :waived
  }
}

pub data FindingIndexes {
  adviser: store.Index<Text>,
  unsettled: store.Index<Int>,
  unsettled_of_adviser: store.Index<(Text, Int)>,
  unsettled_in_sample: store.Index<Int>,
}

pub FindingIndexes is store.Indexes<(Text, Int), Finding> {
  fn add_keys(edit self, _key: (Text, Int), finding: Finding) {
    @adviser.add(finding.adviser)
    if finding.settlement is not none { return }
    @unsettled.add(finding.order)
    @unsettled_of_adviser.add((finding.adviser, finding.own_order))
    @unsettled_in_sample.add(finding.sample)
  }
}

// By the conversation and number of the message that failed.
pub type Findings = store.Table<(Text, Int), Finding, store.InMemory, FindingIndexes>
