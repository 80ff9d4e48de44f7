// Mergeable groups of keyed numbers, where a whole group can be raised or lowered at once.
//
// The calls and their claims are in src/container.stet. They're there so that the helpers which
// they use can be `internal`. If a `pub` helper had a `proved require`, every program that imports
// this package would have to prove all of it again.

pub module

import ./src/container

// Any number of groups. Each member is in one of them, and has a key that no other member has.
pub type Groups<K: Key + Copy + Owned> = container.Groups<K>

// Names a group, in the container that it came from or a later copy.
pub type GroupId = container.GroupId

// Names a point to roll back to, in the container that it came from or a later copy.
pub type Mark = container.Mark

// A `key` and its `value`.
pub type Member<K> = container.Member<K>

// Why a call was refused. It has then changed nothing.
pub type Refusal = container.Refusal
