// Finds a value for a compound key, such as a product in a town, by generalizing or dropping its
// parts in a declared order until there's enough evidence.

pub module

import ./src/answer
import ./src/entries
import ./src/hierarchy
import ./src/ladder
import ./src/poll
import ./src/problem
import ./src/scope
import ./src/total
import ./src/totals

// Describing the search.
pub type Hierarchy = hierarchy.Hierarchy
pub type TierPath = hierarchy.TierPath
pub type Ladder = ladder.Ladder
pub type Level = ladder.Level
pub type Scope = scope.Scope
pub type Label = scope.Label

// A table of fixed entries.
pub type Entries<V> = entries.Entries<V>
pub type Entry<V> = entries.Entry<V>

// A table of observations.
pub type Totals = totals.Totals
pub type Observation = totals.Observation
pub type Total = total.Total
pub type Poll = poll.Poll
pub type Vote = poll.Vote

// What a lookup returns.
pub type Answer<V> = answer.Answer<V>
pub type Outcome<V> = answer.Outcome<V>
pub type Found<V> = answer.Found<V>
pub type Stop = answer.Stop
pub type Miss = answer.Miss
pub type Reason = answer.Reason

// What a refused call fails with.
pub type Problem = problem.Problem
pub type Use = problem.Use
pub type WrongSize = problem.WrongSize
