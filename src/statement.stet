// What a source says.

import ./proportion { Proportion }

// `source` is only a label for reports, so several statements may share one.
pub data Statement<K: Key + Copy + Owned> { source: Text, proportion: Proportion<K> }
