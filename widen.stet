// Finds a value for a compound key, such as a product in a town, by generalizing or dropping its
// parts in a declared order until there's enough evidence.

pub module

import ./src/hierarchy
import ./src/problem

// Describing the search.
pub type Hierarchy = hierarchy.Hierarchy

// What a refused call fails with.
pub type Problem = problem.Problem
pub type WrongSize = problem.WrongSize
