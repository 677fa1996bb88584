// An assignment's answer key, as a teacher writes it. The rules on these types are checked as a key
// is read, so the rest of the program never meets a key that breaks them.
import error
import json { Json }

pub type Name = Text
  where not it.is_empty() and it == it.trim(), "can't be empty, or begin or end with a space"

// Mathematics in whatever notation the checker reads.
pub type Expression = Text where not it.is_blank(), "can't be blank"

// Students' answers are trimmed as they're handed in, so no other text could match one.
pub type ListedAnswer = Text
  where not it.is_blank() and it == it.trim(), "can't be blank, or begin or end with a space"

pub type Marks = u32
pub type Percent = Int where 0 <= it <= 100

pub data AnswerKey is Json {
  assignment: Name,
  due: Moment,
  late_penalty: Percent = 0,  // What late work loses for each 24 hours, or part of them.
  problems: List<Problem>,
}
  where not problems.is_empty(), "needs at least one problem",
    are_distinct(problems.map(problem => problem.name)), "has two problems of the same name"

pub data Problem is Json { name: Name, parts: List<Part> }
  where not parts.is_empty(), "needs at least one part",
    are_distinct(parts.map(part => part.name)), "has two parts of the same name",
    uses_only_earlier_parts(parts), "has a part that uses something other than an earlier part"

pub data Part is Json {
  name: Name,
  marks: Marks,
  answer: Expression,
  method: Text? = none,  // Tells the checker how to compare, as in "within 0.01".
  follow_through: FollowThrough? = none,
  partial_credit: Map<ListedAnswer, Marks> = Map(),  // What each known slip earns.
}
  where (follow_through?.marks else 0) <= marks, "gives more for following through than it's worth",
    partial_credit.all((_, listed) => 1 <= listed <= marks),
    "has partial_credit that isn't from 1 to the part's marks"

// How a part's answer is worked out from earlier parts. `formula` refers to them by name.
pub data FollowThrough is Json { uses: List<Name>, formula: Expression, marks: Marks? = none }
  where not uses.is_empty(), "has to use at least one earlier part"

pub fn no_such_assignment(name: Name) -> error.Error { error.other("there's no assignment {name}") }

fn are_distinct(names: [Name]) -> Bool { Set.of(names).size == names.size }

fn uses_only_earlier_parts(parts: [Part]) -> Bool {
  for index, part in parts {
    follow = part.follow_through else continue
    if not follow.uses.all(name => parts[..index].any(earlier => earlier.name == name)) {
      return false
    }
  }

  true
}

pub spec fn AnswerKey.has_part(self, problem_name: Str, part_name: Str) -> Bool {
  any problem in @problems {
    problem.name == problem_name and any part in problem.parts { part.name == part_name }
  }
}

// Each is the name of a problem and the name of one of its parts.
fn AnswerKey.places(self) -> List<(Name, Name)> {
  claim every place: (Name, Name) { result.has(place) == @has_part(place.0, place.1) }

  @problems.flat_map(problem => problem.parts.map(part => (problem.name, part.name)))
}

pub fn AnswerKey.parts_missing_from(self, other: AnswerKey) -> List<(Name, Name)> {
  claim every place: (Name, Name) {
    result.has(place) == (@has_part(place.0, place.1) and not other.has_part(place.0, place.1))
  }

  kept = Set.of(other.places())
  @places().filter(place => not kept.has(place))
}

pub fn Part.follow_through_marks(self) -> Marks {
  claim result <= @marks

  @follow_through?.marks else @marks
}

// True if the part uses the one that's named, or uses a part that builds on it in turn. Only the
// parts before `end` count.
pub spec fn builds_on(parts: [Part], end: Int, part: Part, name: Str) -> Bool {
  opaque

  decreases max(end, 0)

  any position in 0..min(end, parts.size) {
    part.follow_through is some(follow)
      and follow.uses.has(parts[position].name)
      and (parts[position].name == name or builds_on(parts, position, parts[position], name))
  }
}

// Returns the names of all the parts that this one builds on.
pub fn Problem.sources_of(self, part: Part) -> Set<Name> {
  claim every name: Name {
    result.has(name) == builds_on(@parts, @parts.size, part, name)
  }

  var sources = Set<Name>(), wanted = Set<Name>()
  if part.follow_through is some(follow) { wanted.extend(follow.uses) }
  for at, earlier in reverse @parts {
    invariant every name: Name {
      builds_on(@parts, @parts.size, part, name)
        == (sources.has(name) or any position in 0..at {
          wanted.has(@parts[position].name)
            and (@parts[position].name == name
              or builds_on(@parts, position, @parts[position], name))
        })
    }

    if not wanted.has(earlier.name) { continue }
    sources.add(earlier.name)
    if earlier.follow_through is some(follow) { wanted.extend(follow.uses) }
  }

  sources
}
