// The installer's old sizing function and kit selector. shortcut.py answers the port by calling
// legacy/solar_sizing.py.
import glue
import ./appliances { Appliance }
import ./kits { Kit }
import ./months { Month }
import ./year { Sites }

// All that the shortcut knows of an appliance, which leaves out when it runs.
pub data Usage { watts: Int, count: Int, minutes_per_week: Int }

// The least that the selector will accept in a kit.
pub data Sizes { panel_watts: Int, battery_wh: Int, inverter_watts: Int }

pub port Shortcut {
  // The yields are each month's week's, in watt-hours for each kilowatt of panel.
  size_system(usages: [Usage], weekly_yields: [Int]) readonly -> Sizes fails glue.LibraryError

  // Returns a position in `offered`.
  select_kit(sizes: Sizes, offered: [Kit]) readonly -> Int? fails glue.LibraryError
}

// A wrong answer from the selector.
pub table BadSelection | message: Str {
  unfit                | "the old selector chose a kit that wouldn't do"
  too_dear             | "the old selector chose a dearer kit than is needed"
  overlooked           | "the old selector found no kit, though one would do"
}

// The shortcut knows nothing of months, so every appliance counts as if it were used all year.
pub fn daily_sizes(appliances: [Appliance], sites: Sites) -> Sizes {
  usages = appliances.map(appliance => Usage {
    watts: appliance.watts,
    count: appliance.count,
    minutes_per_week: appliance.schedule.count(is_on => is_on) * appliance.minutes_per_hour,
  })

  Shortcut.size_system(
    usages,
    Month.all.map(month => sites.in_month(month).sunshine.weekly_yield()),
  )
}

pub fn select(sizes: Sizes, offered: [Kit]) -> Kit? {
  claim if succeeds {
    if result is some(kit) { offered.has(kit) }
  }

  at = try Shortcut.select_kit(sizes, offered)
  offered.get(at) else fail BadSelection.unfit
}

// Nothing is proved about Python, so an answer that a verdict rests on is checked. A quote isn't,
// since it's whatever the old code chooses.
pub fn select_checked(sizes: Sizes, offered: [Kit]) -> Kit? {
  claim if succeeds { sizes.has_cheapest(result, offered) }
  claim if succeeds {
    if result is some(kit) { offered.has(kit) }
  }

  chosen = select(sizes, offered)
  if sizes.mistake_in(chosen, offered) is some(mistake) { fail mistake }
  chosen
}

fn Sizes.mistake_in(self, chosen: Kit?, offered: [Kit]) -> BadSelection? {
  // A right answer is never refused.
  claim (result is none) == @has_cheapest(chosen, offered)

  match chosen {
    none if offered.any(kit => @is_met_by(kit)) => :overlooked
    some(choice) if not @is_met_by(choice) => :unfit
    some(choice) if offered.any(kit => @is_met_by(kit) and kit.price < choice.price) => :too_dear
    else => none
  }
}

fn Sizes.is_met_by(self, kit: Kit) -> Bool {
  kit.panel_watts >= @panel_watts
    and kit.battery_wh >= @battery_wh
    and kit.inverter_watts >= @inverter_watts
}

pub spec fn Sizes.has_cheapest(self, chosen: Kit?, offered: [Kit]) -> Bool {
  choice = chosen else return every kit in offered { not @is_met_by(kit) }
  @is_met_by(choice) and every kit in offered {
    if @is_met_by(kit) { choice.price <= kit.price }
  }
}
