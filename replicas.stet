// Tests whether the replicas of a mergeable data type agree.

pub module
