// What has just happened, which is shown in the hint's place for a while.
import ./tightening { Report }

pub type News = tightened(Report) | no_room

pub var latest: News? = none

pub action announce(news: News) {
  restart if running

  @latest = news
  await sleep(5s)
  @latest = none
}

pub fn clear() { @latest = none }
