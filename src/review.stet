// Compares a household's quote with the kit that the hour-by-hour calculation chooses.
import ./appliances { Appliance, Demand }
import ./battery { Site }
import ./kits { Fault, Kit, peak, watt_hours }
import ./shortcut { Sizes }

pub type Verdict =
  | right(quoted: Kit)
  | too_small(quoted: Kit, faults: List<Fault>, replacement: Kit?)
  | too_large(quoted: Kit, cheaper: Kit)
  // The shortcut asked for more than any kit has.
  | unquoted(found: Kit?)

pub fn Verdict.quoted(self) -> Kit? {
  match self {
    :right(kit) | :too_small(kit, _, _) | :too_large(kit, _) => kit
    :unquoted(_) => none
  }
}

pub fn Verdict.approved(self) -> Kit? {
  match self {
    :right(kit) | :too_large(_, kit) => kit
    :too_small(_, _, kit) | :unquoted(kit) => kit
  }
}

// Where the quote came from.
pub type Source = sheet | shortcut(asked: Sizes)

pub data Review { demand: Demand, source: Source, verdict: Verdict }

// `named` is the quote that the sheet names. Without one, the shortcut is asked for its quote.
pub fn Review.of(
  appliances: [Appliance],
  site: Site,
  catalog: [Kit],
  named: Kit? = none,
) -> Review {
  require if named is some(kit) { catalog.has(kit) }

  claim if succeeds { result.demand == Demand.of(appliances, :jan) }
  claim if succeeds { result.verdict.is_fair(site, Demand.of(appliances, :jan)) }
  claim if succeeds {
    is_safe(result.verdict.approved(), site, Demand.of(appliances, :jan))
  }

  claim if succeeds {
    is_cheapest(result.verdict.approved(), site, Demand.of(appliances, :jan), catalog)
  }

  claim if succeeds {
    if result.verdict.quoted() is some(kit) { catalog.has(kit) }
  }

  claim if succeeds and named is not none { result.verdict.quoted() == named }
  claim if succeeds { (result.source is :sheet) == (named is not none) }

  demand = Demand.of(appliances, :jan)
  var source = Source.sheet, quoted = named
  if named is none {
    asked = shortcut.daily_sizes(appliances, site.sunshine)
    (source, quoted) = (:shortcut(asked), shortcut.select(asked, catalog))
  }

  verdict = judge(site, demand, quoted, hourly_choice(site, demand, catalog))
  Review { demand, source, verdict }
}

spec fn Verdict.is_fair(self, site: Site, demand: Demand) -> Bool {
  match self {
    :right(quoted) => is_safe(quoted, site, demand)
    :too_small(quoted, faults, replacement) => not quoted.serves(site, demand)
      and quoted.has_exactly(faults, site, demand)
      and is_safe(replacement, site, demand)
    :too_large(quoted, cheaper) => is_safe(quoted, site, demand)
      and is_safe(cheaper, site, demand)
      and cheaper.price < quoted.price
    :unquoted(found) => is_safe(found, site, demand)
  }
}

spec fn is_safe(approved: Kit?, site: Site, demand: Demand) -> Bool {
  kit = approved else return true
  kit.serves(site, demand) and kit.replaces_use(site, demand)
}

// Nobody pays more than they have to, or goes without while the catalog has a kit that would do.
spec fn is_cheapest(approved: Kit?, site: Site, demand: Demand, catalog: [Kit]) -> Bool {
  choice = approved else return every kit in catalog { not kit.serves(site, demand) }
  catalog.has(choice) and every kit in catalog {
    if kit.serves(site, demand) { choice.price <= kit.price }
  }
}

// Every review's approval is safe and the cheapest, whatever was quoted. That leaves just one
// price.
pub proof fn the_quote_never_changes_the_price(
  one: Kit?,
  other: Kit?,
  site: Site,
  demand: Demand,
  catalog: [Kit],
) {
  require is_safe(one, site, demand) and is_cheapest(one, site, demand, catalog)
  require is_safe(other, site, demand) and is_cheapest(other, site, demand, catalog)

  claim one?.price == other?.price
}

// The battery that's needed depends on the panels, so the selector is asked once for each size of
// panel. It knows nothing of motors or brief loads, so it's only offered the kits that meet them.
fn hourly_choice(site: Site, demand: Demand, catalog: [Kit]) -> Kit? {
  claim if succeeds { is_safe(result, site, demand) }
  claim if succeeds { is_cheapest(result, site, demand, catalog) }

  inverter_watts = peak(demand.running_watts).watts
  surge_watts = peak(demand.starting_watts).watts
  able_to_start =
    catalog.filter(kit => kit.surge_watts >= surge_watts and kit.widest_gap(site, demand) is none)

  var finalists = List<Kit>()
  by_panels = able_to_start.group_by(kit => kit.panel_watts)
  for panel_watts, offered in by_panels {
    invariant every kit in finalists { catalog.has(kit) and is_safe(kit, site, demand) }

    // No kit that works, with the panels tried so far, is cheaper than all the finalists.
    invariant every kit in able_to_start {
      if kit.serves(site, demand) and not _rest.has(kit.panel_watts) {
        finalists.any(finalist => finalist.price <= kit.price)
      }
    }

    need = site.need(demand, panel_watts)

    // The sizes that the selector is asked for rule out just the kits that would fail.
    prove every kit in offered {
      kit.serves(site, demand)
          == (need is :capacity(worst, _)
            and watt_hours(worst.joules) <= kit.battery_wh
            and inverter_watts <= kit.inverter_watts)
        and (if need is :capacity(..) { kit.replaces_use(site, demand) })
    } by {
      kits.need_decides(kit, site, demand, need)
    }

    :capacity(worst, _) = need else continue
    sizes = Sizes { panel_watts, battery_wh: watt_hours(worst.joules), inverter_watts }
    if shortcut.select_checked(sizes, offered) is some(kit) { finalists.push(kit) }
  }

  finalists.min_by(kit => (kit.price.units, -kit.panel_watts))
}

fn judge(site: Site, demand: Demand, quoted: Kit?, chosen: Kit?) -> Verdict {
  proved require is_safe(chosen, site, demand)

  claim result.is_fair(site, demand)
  claim result.quoted() == quoted

  quote = quoted else return :unquoted(chosen)
  faults = quote.faults(site, demand)
  if not faults.is_empty() { return :too_small(quote, faults, chosen) }
  if chosen is some(kit) and kit.price < quote.price { return :too_large(quote, kit) }
  :right(quote)
}
