// Each brood's best result. These are saved apart from the dawn, so that recording one restarts no
// tab's day.
import storage
import ./rules/broods { Brood }
import ./rules/results { Headcount, Results }

live saved = storage.slot("results", Results())
pub live results = @saved.value

pub fn record(brood: Brood, outdoors: Headcount) {
  @saved.change(all => all.record(brood, outdoors))
}
