import random
import ./nexus/model { World }
import ./nexus/records { PresenceKind }
import ./nexus/shops { draw_world, report_days }

test headroom_text {
  Headroom { sales: :left(1234.5), transactions: :left(1) } => "1,234.50 of sales; 1 transaction"
  Headroom { sales: :left(0), transactions: :reached }      => "0.00 of sales; transaction limit reached"
  Headroom { sales: :reached, transactions: :left(0) }      => "sales limit reached; 0 transactions"
  Headroom { sales: :no_limit, transactions: :left(2) }     => "2 transactions"
  Headroom { sales: :no_limit, transactions: :no_limit }    => "no limit"
}

fn kind_text(kind: PresenceKind) -> Text {
  since = Date { year: 2026, month: 3, day: 1 }
  presence_text(PresenceTrigger { region: "North", kind, since, label: "Depot" })
}

test kind_text {
  :staff             => "staff (Depot) since 2026-03-01"
  :stock             => "stock (Depot) since 2026-03-01"
  :marketplace_stock => "stock held by a marketplace (Depot) since 2026-03-01"
}

test "a test that I'm warned of does happen, and otherwise I'm told that it changes" (seed: u64) {
  var rng = random.new(seed)
  world = World {
    ..draw_world(edit rng, :north),
    shape: :completed(12, each(:quarterly, :yearly), 1),
    sites: [],
  }

  for as_of in report_days(world) {
    shop = World { ..world, as_of }.books(has_later: false)
    reports = shop.report(as_of.date())
    :approaching(Progress { pending_test: some(end), .. }) = reports[0].standing else continue
    text = as_text(as_of.date(), reports, false)
    changes = world.amendments.map(change => change.when.date())
    if changes.any(from => as_of.date() < from <= end) {
      expect text.contains("is met, but the test changes before its period ends on {end}\n")
      expect not text.contains("tests it")
    } else {
      expect text.contains("is met, and the region tests it on {end}\n")
      expect shop.report(end)[0].standing is :required(then)
        and then.trigger.date() == end
        and then.trigger.test_from() == changes.filter(from => from <= as_of.date()).max()
    }
  }
}
