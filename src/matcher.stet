// Matches names with what's typed, by extra/fuzzy. It's slow on some kinds of name, so very many of
// those are scored a slice at a time, and on every core.
import parallel
import extra/fuzzy
import ./forms { query_form, searchable_form, searchable_origins }
import ./search_meaning { are_scores_of, has_score, is_ranked_in_full }

pub fn query(typed: Str) -> fuzzy.Query { fuzzy.query(query_form(typed)) }

// Returns where each character that matched starts in the name as it's written.
pub fn match_offsets(typed: Str, written: Str) -> List<Size> {
  searchable = searchable_form(written)
  offsets = query(typed).match_offsets(searchable)
  if searchable == written { return offsets }

  origins = searchable_origins(written)
  offsets.map(offset => origins[offset])
}

// Whether the matcher finds no letter in what's typed, so that even a blank name matches.
pub fn is_nothing_typed(typed: Str) -> Bool { query(typed).score("") is not none }

// How the names are to be matched.
pub type Plan =
  | at_once            // all together, straight after the key
  | after_keys         // all together, once no key is waiting
  | in_slices(Slices)  // a slice at a time, between keys

// `scores` are those of the first names, as far as the slices have got.
pub data Slices { names_per_slice: Size, scores: List<Int?> = [] }

// Whether any work that has been done was for this search.
pub spec fn Plan.is_for(self, typed: Str, searchable_names: [Text]) -> Bool {
  self is not :in_slices(slices) or are_scores_of(slices.scores, query(typed), searchable_names)
}

// Returns false if the plan has no slice left to score.
pub fn Plan.score_slice(edit self, typed: Str, searchable_names: [Text]) -> Bool {
  proved require @is_for(typed, searchable_names)
  claim @is_for(typed, searchable_names)

  if edit self is :in_slices(slices) and slices.scores.size < searchable_names.size {
    score_more(edit slices.scores, query(typed), searchable_names, slices.names_per_slice)
    return true
  }

  false
}

// Does whatever work is left. Returns the positions of the names that match, the best first.
pub fn Plan.finish(self, typed: Str, searchable_names: [Text]) -> List<Size> {
  proved require @is_for(typed, searchable_names)
  claim if is_ranked_in_full(typed, searchable_names) {
    every at, searchable in searchable_names { result.has(at) == has_score(typed, searchable) }
  }

  match self {
    :at_once | :after_keys => match_together(typed, searchable_names)
    :in_slices(slices) => match_by_scores(slices.scores, query(typed), searchable_names)
  }
}

fn match_together(typed: Str, searchable_names: [Text]) -> List<Size> {
  // This is what `is_ranked_in_full` assumes.
  tested claim every at in 0..searchable_names.size {
    result.has(at) == has_score(typed, searchable_names[at])
  }

  query(typed).best_match_indexes(searchable_names, searchable_names.size)
}

// Scores up to `count` more of the names.
fn score_more(edit scores: List<Int?>, wanted: fuzzy.Query, searchable_names: [Text], count: Size) {
  proved require are_scores_of(scores, wanted, searchable_names)
  claim are_scores_of(scores, wanted, searchable_names)
  claim scores.size == min(old scores.size + count, searchable_names.size)

  next = searchable_names[scores.size..].first_items(count)
  scores.append(parallel.map(next, searchable => wanted.score(searchable)))
}

data Scored { position: Size, score: Int, size: Size }

// Scores the rest of the names. If something is typed, this gives the order of `match_together`.
fn match_by_scores(
  take scores: List<Int?>,
  wanted: fuzzy.Query,
  searchable_names: [Text],
) -> List<Size> {
  proved require are_scores_of(scores, wanted, searchable_names)
  claim every at in 0..searchable_names.size {
    result.has(at) == (wanted.score(searchable_names[at]) is not none)
  }

  score_more(edit scores, wanted, searchable_names, searchable_names.size)
  var matching = List<Scored>()
  for position, outcome in scores {
    invariant every at in 0..searchable_names.size {
      matching.any(name => name.position == at) == (at < position and scores[at] is not none)
    }

    score = outcome else continue
    matching.push(Scored { position, score, size: searchable_names[position].size })
  }

  parallel.sort_by(edit matching, name => (-name.score, name.size))
  matching.map(name => name.position)
}
