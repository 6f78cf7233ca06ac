import ./change { changed }
import ./cost { cost, dollars }
import ./model { all_changes, posts_of, saving_by }
import ./samples { Stride, farm_round, spreading_cableway }

// One that turned down too little would only be slow, but one that turned down too much would lose
// advice.
test "a rejoin that saves money passes its trial just when the plain model says that it qualifies" (
  spans: List<(u8, Stride)>,
  picks: List<u8>,
) {
  cableway = spreading_cableway(spans[..min(spans.size, 7)])
  (farm, posts) = (farm_round(cableway, picks[..min(picks.size, 5)]), posts_of(cableway))
  needs = needs_of(farm, cableway)
  for change in all_changes(posts, line => [line.stop(line.last_stop() / 2)]) {
    :rejoin(rejoin) = change else continue
    if dollars(cost(farm, changed(cableway, change).cableway)) < dollars(cost(farm, cableway)) {
      expect (Trial { farm, cableway, rejoin }.first_unmet(needs) is none)
        == (saving_by(farm, posts, change) is not none)
    }
  }
}
