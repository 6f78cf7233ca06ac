import ./model { Post, after_change, all_changes, new_name, posts_of }
import ./samples { Place, laid, scattered_cableway, spot }

test "a span is rejoined with all that's beyond it, to a branch that was laid after it" {
  before = laid([(0, 10, 40), (1, 30, 30), (2, 50, 30), (0, 20, 50)])
  expect changed(before, :rejoin(Rejoin { span: 2, target: 4 })).cableway
    == laid([(0, 10, 40), (0, 20, 50), (2, 30, 30), (3, 50, 30)])

  on_the_span = Rejoin { span: 2, target: 4, new_post: spot(10, 45), with_removal: true }
  expect changed(before, :rejoin(on_the_span)) == Renumbered {
    cableway: laid([(0, 10, 45), (1, 20, 50), (1, 30, 30), (3, 50, 30)]),
    origins: [0, none, 4, 2, 3],
  }
}

fn posts_by_origin(after: Renumbered) -> List<Post> {
  names = after.origins.map(origin => if origin is some(name) { Int(name) } else { new_name })
  posts_of(after.cableway)
    .map(post => Post { ..post, name: names[post.name], leads_to: names[post.leads_to] })
}

test "every change matches a plain list of posts, and knows where each junction came from" (
  spans: List<(u8, Place)>,
) {
  cableway = scattered_cableway(spans[..min(spans.size, 10)])
  posts = posts_of(cableway)
  for change in all_changes(posts, line => [line.stop(line.last_stop() / 2)]) {
    expect posts_by_origin(changed(cableway, change)).sorted_by(post => post.name)
      == after_change(posts, change).sorted_by(post => post.name)
  }
}
