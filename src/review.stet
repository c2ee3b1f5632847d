// Compares a household's quote with the kit that the hour-by-hour calculation chooses.
import ./appliances { Appliance }
import ./kits { Fault, Kit, panels_to_leave_no_gap, still_sold }
import ./months { Dated }
import ./peaks { running_peak, starting_peak, starts_within }
import ./shortcut { Sizes }
import ./sunshine { PanelWatts, is_enough }
import ./units { watt_hours }
import ./year { Sites, Year }

pub type Verdict =
  | right(quoted: Kit)
  // The quote works, but it's no longer sold, and nothing cheaper that's still sold would do.
  | right_but_withdrawn(quoted: Kit, replacement: Kit?)
  | too_small(quoted: Kit, faults: List<Dated<Fault>>, replacement: Kit?)
  | too_large(quoted: Kit, cheaper: Kit)
  // The shortcut asked for more than any kit has.
  | unquoted(found: Kit?)

pub fn Verdict.quoted(self) -> Kit? {
  match self {
    :right(kit) | :right_but_withdrawn(kit, _) | :too_small(kit, _, _) | :too_large(kit, _) => kit
    :unquoted(_) => none
  }
}

pub fn Verdict.approved(self) -> Kit? {
  match self {
    :right(kit) | :too_large(_, kit) => kit
    :right_but_withdrawn(_, kit) | :too_small(_, _, kit) | :unquoted(kit) => kit
  }
}

// Where the quote came from.
pub type Source = sheet | shortcut(asked: Sizes)

pub data Review { year: Year, source: Source, verdict: Verdict }

// `named` is the quote that the sheet names. Without one, the shortcut is asked for its quote.
pub fn Review.of(
  appliances: [Appliance],
  sites: Sites,
  catalog: [Kit],
  named: Kit? = none,
) -> Review {
  require if named is some(kit) { catalog.has(kit) }

  claim if succeeds { result.year == Year.of(appliances, sites) }
  claim if succeeds { result.verdict.is_fair(Year.of(appliances, sites)) }
  claim if succeeds {
    is_safe(result.verdict.approved(), Year.of(appliances, sites))
  }

  claim if succeeds {
    is_cheapest(result.verdict.approved(), Year.of(appliances, sites), catalog)
  }

  claim if succeeds {
    if result.verdict.quoted() is some(kit) { catalog.has(kit) }
  }

  // Only the sheet's own quote can be a kit that's no longer sold.
  claim if succeeds {
    if result.verdict.quoted() is some(kit) and kit.is_withdrawn { named == kit }
  }

  // Whatever was quoted, an approved kit can be supplied.
  claim if succeeds {
    if result.verdict.approved() is some(kit) { not kit.is_withdrawn }
  }

  claim if succeeds and named is not none { result.verdict.quoted() == named }
  claim if succeeds { (result.source is :sheet) == (named is not none) }

  year = Year.of(appliances, sites)
  var source = Source.sheet, quoted = named
  if named is none {
    asked = shortcut.daily_sizes(appliances, sites)
    (source, quoted) = (:shortcut(asked), shortcut.select(asked, still_sold(catalog)))
  }

  verdict = judge(year, quoted, hourly_choice(year, catalog))
  Review { year, source, verdict }
}

spec fn Verdict.is_fair(self, year: Year) -> Bool {
  match self {
    :right(quoted) => is_safe(quoted, year)
    :right_but_withdrawn(quoted, replacement) => quoted.is_withdrawn
      and is_safe(quoted, year)
      and is_safe(replacement, year)
      and (replacement is not some(kit) or quoted.price <= kit.price)
    :too_small(quoted, faults, replacement) =>
      not quoted.serves(year) and quoted.has_exactly(faults, year) and is_safe(replacement, year)
    :too_large(quoted, cheaper) =>
      is_safe(quoted, year) and is_safe(cheaper, year) and cheaper.price < quoted.price
    :unquoted(found) => is_safe(found, year)
  }
}

spec fn is_safe(approved: Kit?, year: Year) -> Bool {
  kit = approved else return true
  kit.serves(year) and kit.replaces_use(year)
}

// Only a kit that's still sold is approved. Nobody pays more than they have to, or goes without
// while such a kit would do.
spec fn is_cheapest(approved: Kit?, year: Year, catalog: [Kit]) -> Bool {
  choice = approved else return every kit in catalog { kit.is_withdrawn or not kit.serves(year) }
  catalog.has(choice) and not choice.is_withdrawn and every kit in catalog {
    if not kit.is_withdrawn and kit.serves(year) { choice.price <= kit.price }
  }
}

// Every review's approval is safe and the cheapest, whatever was quoted. That leaves just one
// price.
pub proof fn the_quote_never_changes_the_price(one: Kit?, other: Kit?, year: Year, catalog: [Kit]) {
  require is_safe(one, year) and is_cheapest(one, year, catalog)
  require is_safe(other, year) and is_cheapest(other, year, catalog)

  claim one?.price == other?.price
}

// The battery that's needed depends on the panels, and is slow to work out. So the kits are taken a
// size of panel at a time, and a size is skipped if all its kits cost more than one that works.
fn hourly_choice(year: Year, catalog: [Kit]) -> Kit? {
  claim if succeeds { is_safe(result, year) }
  claim if succeeds { is_cheapest(result, year, catalog) }

  inverter_watts = running_peak(year).value.watts

  // The sort puts the size with the cheapest kit first, so that as many as possible are skipped.
  offered = able_to_meet_peaks(year, still_sold(catalog)).sorted_by(kit => kit.price.units)
  by_panels = offered.group_by(kit => kit.panel_watts)
  prove every kit in offered {
    catalog.has(kit)
      and not kit.is_withdrawn
      and starts_within(year, kit.surge_watts)
      and kit.meets_brief_loads(year)
  }

  prove every kit in catalog {
    if not kit.is_withdrawn and kit.serves(year) { offered.has(kit) }
  }

  var best: Kit? = none
  for panel_watts, alike in by_panels {
    invariant if best is some(kit) { offered.has(kit) and is_safe(kit, year) }

    // No kit that works, and whose size of panel is done, is cheaper than the best.
    invariant every kit in offered {
      if kit.serves(year) and not _rest.has(kit.panel_watts) {
        best is some(held) and held.price <= kit.price
      }
    }

    if best is some(held) and alike.all(kit => held.price < kit.price) { continue }
    found = choice_with_panels(year, panel_watts, inverter_watts, alike) else continue
    if best is not some(held) or rank(found) < rank(held) { best = found }
  }

  best
}

// The selector knows nothing of motors or brief loads, so it's only offered the kits that meet
// them.
fn able_to_meet_peaks(year: Year, listed: [Kit]) -> List<Kit> {
  claim every kit in result {
    listed.has(kit) and starts_within(year, kit.surge_watts) and kit.meets_brief_loads(year)
  }

  claim every kit in listed {
    if kit.serves(year) { result.has(kit) }
  }

  surge_watts = starting_peak(year).value.watts
  without_battery = panels_to_leave_no_gap(year)
  listed.filter(
    kit => kit.surge_watts >= surge_watts
      and (kit.battery_wh > 0 or is_enough(kit.panel_watts, without_battery))
  )
}

// The cheapest that works, of kits that have one size of panel.
fn choice_with_panels(
  year: Year,
  panel_watts: PanelWatts,
  inverter_watts: Int,
  alike: [Kit],
) -> Kit? {
  proved require inverter_watts == running_peak(year).value.watts
  proved require every kit in alike {
    kit.panel_watts == panel_watts
      and starts_within(year, kit.surge_watts)
      and kit.meets_brief_loads(year)
  }

  claim if succeeds {
    if result is some(kit) { alike.has(kit) and is_safe(kit, year) }
  }

  claim if succeeds {
    every kit in alike {
      if kit.serves(year) { result is some(choice) and choice.price <= kit.price }
    }
  }

  need = year.need(panel_watts)

  // The sizes that the selector is asked for rule out just the kits that would fail.
  prove every kit in alike {
    kit.serves(year)
        == (need.value is :capacity(worst, _)
          and watt_hours(worst.joules) <= kit.battery_wh
          and inverter_watts <= kit.inverter_watts)
      and (if need.value is :capacity(..) { kit.replaces_use(year) })
  } by {
    kits.need_decides(kit, year, need)
  }

  :capacity(worst, _) = need.value else return none
  sizes = Sizes { panel_watts, battery_wh: watt_hours(worst.joules), inverter_watts }
  shortcut.select_checked(sizes, alike)
}

// The cheaper kit wins, and then the one with more panels.
fn rank(kit: Kit) -> (Int, Int) { (kit.price.units, -kit.panel_watts) }

fn judge(year: Year, quoted: Kit?, chosen: Kit?) -> Verdict {
  proved require is_safe(chosen, year)

  claim result.is_fair(year)
  claim result.quoted() == quoted

  quote = quoted else return :unquoted(chosen)
  faults = quote.faults(year)
  if not faults.is_empty() { return :too_small(quote, faults, chosen) }
  if chosen is some(kit) and kit.price < quote.price { return :too_large(quote, kit) }
  if quote.is_withdrawn { :right_but_withdrawn(quote, chosen) } else { :right(quote) }
}
