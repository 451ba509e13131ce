// Finds a value for a compound key, such as a product in a town, by generalizing or dropping its
// parts in a declared order until there's enough evidence.

pub module

import ./src/hierarchy
import ./src/ladder
import ./src/problem
import ./src/scope

// Describing the search.
pub type Hierarchy = hierarchy.Hierarchy
pub type Ladder = ladder.Ladder
pub type Level = ladder.Level
pub type Scope = scope.Scope
pub type Label = scope.Label

// What a refused call fails with.
pub type Problem = problem.Problem
pub type WrongSize = problem.WrongSize
