// A kit in the catalog. Only this module can give a Kit methods, so the rest of what's said about
// one is in its parts:
// - kits/serving defines what it means to serve a household.
// - kits/faults finds how and when a kit would fail to.
// - kits/gaps finds where the panels of a kit with no battery fall short.
// - kits/theorems has the main results that follow.
part kits/serving, kits/faults, kits/gaps, kits/theorems, proofs/kits

import ./appliances { Appliance, Demand, max_appliances }
import ./battery { Need, Site, recovers_within }
import ./months { Dated, Month, When }
import ./peaks { Peak, running_peak, runs_within, starting_peak, starts_within }
import ./shortfall { Shortfall, charge }
import ./sunshine { PanelWatts, is_enough }
import ./turn { charge_across }
import ./units { joules_per_wh }
import ./week { Day, hours_per_week }
import ./year { Sites, Year, more_demand_drains_more, more_demand_never_needs_less }

pub type Rating = Int where 0 <= it <= 1_000_000_000
pub type Price = Decimal(2) where it >= 0

pub data Kit {
  name: Text,
  price: Price,
  panel_watts: PanelWatts,
  battery_wh: Rating,  // The usable capacity.
  inverter_watts: Rating,
  surge_watts: Rating,         // What the inverter can supply while a motor starts.
  is_withdrawn: Bool = false,  // It's no longer sold, but a sheet may still name it as a quote.
}

pub fn still_sold(catalog: [Kit]) -> List<Kit> { catalog.filter(kit => not kit.is_withdrawn) }
