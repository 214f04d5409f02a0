// Ranks very many names of the kinds that the matcher is slow on, a step at a time and on every
// core.
import parallel
import extra/fuzzy

// The matcher's fast code takes only ASCII names of up to about this size, and its other code is
// about this many times slower.
const max_fast_size = 200
const slowdown = 8

pub type StepSize = Int where it > 0

// Work is counted as bytes of names times typed letters, in the fast code. This much of it takes
// one core up to about 0.2 s.
pub const usual_step = 500_000_000

// What reading a name costs, counted as typed letters.
const overhead = 2

// The work that a list of names takes for each typed letter, and how much is done in one step.
pub type Workload { fast: Int, slow: Int, step: StepSize }

pub fn Workload.of(names: [Text], step: StepSize) -> Workload {
  var fast = 0, slow = 0
  for name in names {
    if name.size <= max_fast_size and name.is_ascii() {
      fast += name.size
    } else {
      slow += slowdown * name.size
    }
  }

  Workload { fast, slow, step }
}

pub fn Workload.step_count(self, typed: Str) -> Int {
  ((@fast + @slow) * (typed.char_count() + overhead)).ceil_div(@step)
}

// Whether to score each name by itself. That can be shared out, but never uses the fast code.
pub fn Workload.is_worth_sharing(self, typed: Str) -> Bool {
  @slow >= @fast and @step_count(typed) > 1
}

pub fn Workload.names_per_step(self, typed: Str, name_count: Size) -> Int {
  require @is_worth_sharing(typed)

  name_count.ceil_div(@step_count(typed))
}

// The scores of the first names in a list.
pub type Scores = List<Int?>

pub spec fn are_scores_of(scores: [Int?], query: fuzzy.Query, names: [Text]) -> Bool {
  scores.size <= names.size and every at in 0..scores.size { scores[at] == query.score(names[at]) }
}

// Scores up to `count` more of the names.
pub fn score_more(edit scores: Scores, query: fuzzy.Query, names: [Text], count: Size) {
  proved require are_scores_of(scores, query, names)
  claim are_scores_of(scores, query, names)
  claim scores.size == min(old scores.size + count, names.size)

  next = names[scores.size..].first_items(count)
  scores.append(parallel.map(next, name => query.score(name)))
}

// Scores the rest of the names. Returns the positions of those that match, in the order that the
// matcher gives them if something is typed.
pub fn rank_by_scores(take scores: Scores, query: fuzzy.Query, names: [Text]) -> List<Size> {
  proved require are_scores_of(scores, query, names)
  claim every at in 0..names.size { result.has(at) == (query.score(names[at]) is not none) }

  score_more(edit scores, query, names, names.size)
  var matching = List<(Int, Size, Size)>()
  for at, score in scores {
    invariant every done in 0..names.size {
      matching.any(entry => entry.2 == done) == (done < at and scores[done] is not none)
    }

    if score is some(points) { matching.push((points, names[at].size, at)) }
  }

  parallel.sort_by(edit matching, ((points, size, _)) => (-points, size))
  matching.map(((_, _, at)) => at)
}
