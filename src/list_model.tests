// A plain model of two openings' lists, which scenes/changing_lists.tests compares with the server.
// It's written from the README's words, and shares no code with the server. The numbers are small,
// so ties are common.

pub type Person = ann | bo | cy | di | ed  // in the order that they sign up

// Each opening requires Go and prefers Docker. The second is posted a month after the first.
pub table Post | go: Int | near_miss_percent: Int | docker: Int | weight: Int | months_late: Int {
  junior       | 4       | 75                     | 2           | 1           | 0
  senior       | 6       | 50                     | 3           | 2           | 1
}

// How many months of each skill someone had by the first opening, in jobs that they still hold.
pub type GoMonths = Int where 0 <= it <= 6
pub type DockerMonths = Int where 0 <= it <= 2
pub data Career { go: GoMonths, docker: DockerMonths }

pub type Action =
  | edit_jobs(Person, Career)
  | apply(Person, Post)
  | edit_and_apply(Person, Career, Post)
  | withdraw(Person, Post)
  | close_senior
  | revise(Post, Post)  // gives the first the criteria that the second was posted with
  | upgrade  // from a build that assessed everyone wrongly. The lists are then as they should be.

data Entry { person: Person, post: Post, go: Int, docker: Int }

// In hundredths of a point.
fn Entry.score(self, terms: Post) -> Int {
  100 * terms.weight * min(@docker, terms.docker) / terms.docker
}

fn Entry.verdict(self, terms: Post) -> Str {
  if @go >= terms.go { return "qualified" }
  if 100 * @go >= terms.near_miss_percent * terms.go { "near_miss" } else { "unqualified" }
}

pub type Lists {
  careers: Map<Person, Career> = Map(),
  entries: List<Entry> = [],
  is_senior_open: Bool = true,
  terms: [Post; 2] = [:junior, :senior],  // whose criteria each opening has now
}

pub fn Lists.new() -> Lists { Lists {} }

pub fn Lists.edit_jobs(edit self, person: Person, career: Career) { @careers[person] = career }

pub fn Lists.close_senior(edit self) { @is_senior_open = false }

// This and `apply` return the status that the server should.
pub fn Lists.withdraw(edit self, person: Person, post: Post) -> Int {
  at = @entries.find_where(entry => entry.person == person and entry.post == post) else return 404
  @entries.remove(at)
  204
}

pub fn Lists.apply(edit self, person: Person, post: Post) -> Int {
  if post == :senior and not @is_senior_open { return 409 }

  career = @careers.get(person) else Career { go: 0, docker: 0 }
  go = if career.go == 0 { 0 } else { career.go + post.months_late }
  docker = if career.docker == 0 { 0 } else { career.docker + post.months_late }
  _ = @withdraw(person, post)
  @entries.push(Entry { person, post, go, docker })
  200
}

// Returns the moves, each as "name from to".
pub fn Lists.revise(edit self, post: Post, terms: Post) -> List<Text> {
  replaced = replace(edit @terms[Int(post)], terms)
  @entries
    .filter(entry => entry.post == post and entry.verdict(replaced) != entry.verdict(terms))
    .sorted_by(entry => Int(entry.person))
    .map(entry => "{entry.person} {entry.verdict(replaced)} {entry.verdict(terms)}")
}

// The length of each list, from the qualified down.
pub fn Lists.counts(self, post: Post) -> List<Int> {
  [@qualified(post).size, @short(post, true).size, @short(post, false).size]
}

// Each row is "rank name preferred_score required_months".
pub fn Lists.qualified(self, post: Post) -> List<Text> {
  terms = @terms[Int(post)]
  passed = @entries.filter(entry => entry.post == post and entry.verdict(terms) == "qualified")
  passed.sorted_by(entry => (-entry.score(terms), -entry.go, -Int(entry.person))).map(entry => {
    points = entry.score(terms)
    ahead = passed.count(other => (other.score(terms), other.go) > (points, entry.go))
    score = "{points / 100}.{(points % 100).zero_pad(2)}"
    "{ahead + 1} {entry.person} {score} {entry.go}.00"
  })
}

// The near misses, or the unqualified. Each row is "name months_short".
pub fn Lists.short(self, post: Post, is_near: Bool) -> List<Text> {
  (terms, verdict) = (@terms[Int(post)], if is_near { "near_miss" } else { "unqualified" })
  @entries
    .filter(entry => entry.post == post and entry.verdict(terms) == verdict)
    .sorted_by(entry => (-entry.go, Int(entry.person)))
    .map(entry => "{entry.person} {terms.go - entry.go}.00")
}
