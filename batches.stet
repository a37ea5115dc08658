// Deals a batch of trees into groups that fill a vector, and puts their answers back in order.

import parallel
import ./contracts { Outcome }
import ./rows { lanes }
import ./trees { Tree }

pub type Group = [Tree; lanes]

// Returns `solve`'s answer for each tree, and passes rejections through. Groups are spread over the
// processor's cores.
pub fn side_by_side<T: Owned + Copy>(
  trees: [Outcome<Tree>],
  solve: pure fn(Group) -> [T; lanes],
) -> List<Outcome<T>> {
  claim result.size == trees.size
  claim every i in 0..trees.size {
    if trees[i] is :rejected(reason) {
      identical(result[i], :rejected(reason))
    } else {
      result[i] is :ok(_)
    }
  }

  var jobs = List<Job>()
  for position, outcome in trees {
    if outcome is :ok(tree) { jobs.push(Job { position, tree }) }
  }

  jobs.sort_by_int(job => job.tree.rank)
  groups = jobs.chunks(lanes).list()
  solved = parallel.map(groups, members => solve(group_of(members)))

  var answers = List<T?>.filled(trees.size, none)
  for index, members in groups {
    for lane, job in members { answers[job.position] = solved[index][lane] }
  }

  List.filled_by(trees.size, position => match trees[position] {
    :ok(_) => :ok(answers[position] else panic("each tree is in a group"))
    :rejected(reason) => :rejected(reason)
  })
}

type Job { position: Size, tree: Tree }

// Spare lanes repeat the first tree, so that they compute with ordinary numbers.
fn group_of(members: [Job]) -> Group {
  var group = [members[0].tree; lanes]
  for lane, job in members { group[lane] = job.tree }
  group
}
