import ./change { changed }
import ./cost { cost }
import ./model { all_changes, posts_of }
import ./samples { Place, ditched_farm, scattered_cableway }

test "an estimate is exactly what the cableway costs once the change is made" (
  spans: List<(u8, Place)>,
) {
  (farm, cableway) = (ditched_farm([]), scattered_cableway(spans[..min(spans.size, 8)]))
  estimator = Estimator(farm, cableway)
  for change in all_changes(posts_of(cableway), line => [line.stop(line.last_stop() * 2 / 3)]) {
    expect estimator.cost_after(change) == cost(farm, changed(cableway, change).cableway)
  }
}
