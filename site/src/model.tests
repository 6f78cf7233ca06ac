// A slow, plain model of the rules that README.md gives for advice, spare junctions and a click on
// a span. It works on a list in which no post is ever renumbered. Other tests compare the code with
// it, so it mustn't call the code that it checks.
import ./cableway { Cableway, shed }
import ./change { Change, Rejoin }
import ./farm { Farm }
import ./geometry { Line, Point, is_gentle_turn, turn_degrees }
import ./pickups { nearest_stop }

// A post's name is its first number, and a new one's is `new_name`.
pub data Post { name: Int, at: Point, leads_to: Int }

pub const new_name = -1

pub fn posts_of(cableway: Cableway) -> List<Post> {
  List.filled_by(cableway.size(), name => Post {
    name,
    at: cableway.at(name),
    leads_to: cableway.next(name),
  })
}

pub fn named(posts: [Post], name: Int) -> Post {
  posts.first_where(post => post.name == name) else panic("there's a loose piece")
}

pub fn line_of(posts: [Post], post: Post) -> Line {
  Line { from: post.at, to: named(posts, post.leads_to).at }
}

// The names from a post to the shed, which is left out.
pub fn way_from(posts: [Post], name: Int) -> List<Int> {
  var way = List<Int>(), here = name
  while here != shed {
    if way.has(here) { panic("there's a loop") }
    way.push(here)
    here = named(posts, here).leads_to
  }

  way
}

fn led(posts: [Post], name: Int, leads_to: Int) -> List<Post> {
  posts.map(post => if post.name == name { Post { ..post, leads_to } } else { post })
}

fn without(posts: [Post], name: Int) -> List<Post> {
  leads_to = named(posts, name).leads_to
  posts
    .filter(post => post.name != name)
    .map(post => if post.leads_to == name { Post { ..post, leads_to } } else { post })
}

pub fn with_new_post(posts: [Post], span: Int, at: Point) -> List<Post> {
  led(posts, span, new_name) + [Post { name: new_name, at, leads_to: named(posts, span).leads_to }]
}

pub fn after_change(posts: [Post], change: Change) -> List<Post> {
  match change {
    :cut(name) => posts.filter(post => not way_from(posts, post.name).has(name))
    :remove(name) => without(posts, name)
    :rejoin(rejoin) => {
      rejoined = match rejoin.new_post {
        none => led(posts, rejoin.span, rejoin.target)
        some(at) => led(with_new_post(posts, rejoin.target, at), rejoin.span, new_name)
      }

      left = named(posts, rejoin.span).leads_to
      if rejoin.with_removal { without(rejoined, left) } else { rejoined }
    }
  }
}

// Every change that there is, with new junctions at the places that `places_on` gives.
pub fn all_changes(posts: [Post], places_on: fn(Line) -> List<Point>) -> List<Change> {
  var changes = List<Change>()
  for post in posts[1..] {
    changes.extend([:cut(post.name), :remove(post.name)])
    for other in posts {
      if way_from(posts, other.name).has(post.name) { continue }
      var new_posts = List<Point?>()
      if other.name != post.leads_to { new_posts.push(none) }
      if other.name != shed {
        for place in places_on(line_of(posts, other)) { new_posts.push(place) }
      }

      for new_post in new_posts {
        rejoin = Rejoin { span: post.name, target: other.name, new_post }
        changes.push(:rejoin(rejoin))
        if post.leads_to != shed {
          changes.push(:rejoin(Rejoin { ..rejoin, with_removal: true }))
        }
      }
    }
  }

  changes
}

fn is_open(farm: Farm, posts: [Post], name: Int) -> Bool {
  way = way_from(posts, name).map(passed => line_of(posts, named(posts, passed)))
  for i, line in way {
    if line.length() < 400 or not farm.is_dry(line.from) { return false }
    if i > 0 and not is_gentle_turn(way[i - 1], line) { return false }
  }

  true
}

fn is_in_reach(farm: Farm, posts: [Post], plant: Point) -> Bool {
  posts[1..].any(post => {
    nearest_stop(farm, line_of(posts, post), plant) is not none and is_open(farm, posts, post.name)
  })
}

fn cents(farm: Farm, posts: [Post]) -> Int {
  lines = posts[1..].map(post => line_of(posts, post))
  lines.sum(line => 10 * line.length() + 150_00 * farm.crossings(line))
}

fn crossings(farm: Farm, posts: [Post]) -> Int {
  posts[1..].sum(post => farm.crossings(line_of(posts, post)))
}

fn price(farm: Farm, posts: [Post]) -> Int { (cents(farm, posts) + 50) / 100 }

// The dollars that a change saves, if it qualifies.
pub fn saving_by(farm: Farm, before: [Post], change: Change) -> Int? {
  after = after_change(before, change)
  saving = price(farm, before) - price(farm, after)
  if saving < 1 { return none }
  for post in after[1..] {
    must_be_open = not before.has(post) or is_open(farm, before, post.name)
    if must_be_open and not is_open(farm, after, post.name) { return none }
  }

  for plant in farm.plants {
    if not is_in_reach(farm, after, plant) and is_in_reach(farm, before, plant) { return none }
  }

  saving
}

// The turn at a post, in degrees, if it's spare.
fn spare_turn(farm: Farm, posts: [Post], post: Post) -> F64? {
  [feeder] = posts.filter(other => other.leads_to == post.name) else return none
  turn = turn_degrees(line_of(posts, feeder), line_of(posts, post))
  if is_open(farm, posts, feeder.name) and turn < 3.0 { turn } else { none }
}

fn is_too_sharp(posts: [Post], name: Int) -> Bool {
  post = named(posts, name)
  onward = line_of(posts, named(posts, post.leads_to))
  onward.length() > 0 and not is_gentle_turn(line_of(posts, post), onward)
}

fn harms(farm: Farm, before: [Post], after: [Post], budget: Int) -> Bool {
  crossings(farm, after) > crossings(farm, before)
    or cents(farm, after) > budget
    or after[1..].any(
      post => is_too_sharp(after, post.name) and not is_too_sharp(before, post.name)
    )
    or farm.plants.any(at => is_in_reach(farm, before, at) and not is_in_reach(farm, after, at))
}

pub fn without_spares(farm: Farm, posts: [Post], budget: Int) -> List<Post> {
  straightest = posts[1..]
    .filter(post => spare_turn(farm, posts, post) is not none)
    .filter(post => not harms(farm, posts, without(posts, post.name), budget))
    .min_by(post => spare_turn(farm, posts, post) else 180.0)
  post = straightest else return posts
  without_spares(farm, without(posts, post.name), budget)
}

// Whether a new post on a span would close open cable, strand a plant or add a crossing.
pub fn new_post_harms(farm: Farm, before: [Post], span: Int, at: Point) -> Bool {
  after = with_new_post(before, span, at)
  before[1..].any(post => is_open(farm, before, post.name) and not is_open(farm, after, post.name))
    or crossings(farm, after) > crossings(farm, before)
    or farm.plants.any(
      plant => not is_in_reach(farm, after, plant) and is_in_reach(farm, before, plant)
    )
}
