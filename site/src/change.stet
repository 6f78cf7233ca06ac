// The changes to a cableway that the foreman may advise.
import ./cableway { Cableway }
import ./geometry { Line, Point }
import ./renumbered { Renumbered }

pub type Change = cut(Size) | remove(Size) | rejoin(Rejoin)

// `span` is to lead to the junction `target`, or else to a new post on the span of that number.
// `with_removal` also takes out the junction that it led to before.
pub data Rejoin { span: Size, target: Size, new_post: Point? = none, with_removal: Bool = false }

pub fn changed(cableway: Cableway, change: Change) -> Renumbered {
  var result = Renumbered(cableway)
  match change {
    :cut(junction) => result.cut(junction)
    :remove(junction) => result.remove(junction)
    :rejoin(rejoin) => {
      if rejoin.new_post is some(post) { result.split(rejoin.target, post) }
      result.rejoin(result.number_of(rejoin.span), rejoin.target)
      if rejoin.with_removal { result.remove(result.number_of(cableway.next(rejoin.span))) }
    }
  }

  result
}

// What a change would take away and put up. A span that only takes a new post stays where it is, so
// it's neither gone nor laid.
pub data Difference {
  lines_gone: List<Line>,
  lines_laid: List<Line>,
  posts_gone: List<Point>,
  new_post: Point? = none,
}

pub fn difference(cableway: Cableway, change: Change) -> Difference {
  after = changed(cableway, change)
  var posts_gone = List<Point>()
  for number, junction in cableway.junctions {
    if not after.origins.has(number) { posts_gone.push(junction.at) }
  }

  var before = copy cableway, new_post: Point? = none
  if change is :rejoin(rejoin) and rejoin.new_post is some(post) {
    before.split(rejoin.target, post)
    new_post = post
  }

  var lines_gone = before.lines(), lines_laid = List<Line>()
  for line in after.cableway.lines() {
    if lines_gone.find(line) is some(i) { _ = lines_gone.remove(i) } else { lines_laid.push(line) }
  }

  Difference { lines_gone, lines_laid, posts_gone, new_post }
}
