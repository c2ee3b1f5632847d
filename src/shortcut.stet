// The installer's old sizing function and kit selector. shortcut.py answers the port by calling
// legacy/solar_sizing.py.
import glue
import ./appliances { Appliance }
import ./kits { Kit }
import ./sunshine { Sunshine }

// All that the shortcut knows of an appliance, which leaves out when it runs.
pub data Usage { watts: Int, count: Int, minutes_per_week: Int }

// The least that the selector will accept in a kit.
pub data Sizes { panel_watts: Int, battery_wh: Int, inverter_watts: Int }

pub port Shortcut {
  // `weekly_yield` is in watt-hours for each kilowatt of panel.
  size_system(usages: [Usage], weekly_yield: Int) readonly -> Sizes fails glue.LibraryError

  // Returns a position in `offered`.
  select_kit(sizes: Sizes, offered: [Kit]) readonly -> Int? fails glue.LibraryError
}

// The selector answered with a kit that it shouldn't have.
pub data BadSelection {}

pub fn daily_sizes(appliances: [Appliance], sunshine: Sunshine) -> Sizes {
  usages = appliances.map(appliance => Usage {
    watts: appliance.watts,
    count: appliance.count,
    minutes_per_week: appliance.schedule.count(is_on => is_on) * appliance.minutes_per_hour,
  })

  Shortcut.size_system(usages, sunshine.weekly_yield())
}

pub fn select(sizes: Sizes, offered: [Kit]) -> Kit? {
  at = try Shortcut.select_kit(sizes, offered)
  offered.get(at) else fail BadSelection {}
}
