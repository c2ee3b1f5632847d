// A site, appliances, kits and weeks whose figures are easy to work out by hand.
import ./appliances { Appliance, Watts }
import ./battery { Percent, Site }
import ./kits { Kit, Price, Rating }
import ./schedule
import ./shortfall { Drains }
import ./sunshine { DullDays, PanelWatts, Sunshine, Yield }
import ./week { hours_per_week }
import ./year { Sites }

// A clear day has full sun from 10:00 to 15:00, and a dull day a fifth of that.
pub fn sample_site(dull_days: DullDays, charge_efficiency: Percent = 100) -> Site {
  var clear: [Yield; 24] = [0; 24], dull: [Yield; 24] = [0; 24]
  for hour in 10..15 { (clear[hour], dull[hour]) = (1000, 200) }
  Site { sunshine: Sunshine { clear, dull, dull_days }, charge_efficiency }
}

pub fn sample_sites(dull_days: DullDays, charge_efficiency: Percent = 100) -> Sites {
  :all_year(sample_site(dull_days, charge_efficiency))
}

pub fn appliance(name: Str, watts: Watts, days: Str, hours: Str, months: Str = "") -> Appliance {
  Appliance {
    name,
    watts,
    schedule: schedule.parse(days, hours),
    months: schedule.parse_months(months),
  }
}

// The inverter gives 300 W, and 600 W while a motor starts.
pub fn kit(name: Str, price: Price, panel_watts: PanelWatts, battery_wh: Rating) -> Kit {
  Kit { name, price, panel_watts, battery_wh, inverter_watts: 300, surge_watts: 600 }
}

pub fn withdrawn(sold: Kit) -> Kit { Kit { ..sold, is_withdrawn: true } }

// A week that charges quickly, apart from the given hours.
pub fn charging_except(hours: [(Int, Int)]) -> Drains {
  var drains: Drains = [-1000; hours_per_week]
  for (hour, joules) in hours { drains[hour] = joules }
  drains
}
