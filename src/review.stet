// Compares a household's quote with the kit that the hour-by-hour calculation chooses.
import ./appliances { Appliance }
import ./kits { Fault, Kit, running_peak, starting_peak, still_sold, watt_hours }
import ./months { Dated }
import ./shortcut { Sizes }
import ./year { Sites, Year }

pub type Verdict =
  | right(quoted: Kit)
  // The quote works, but it's no longer sold, and nothing cheaper that's still sold would do.
  | right_but_withdrawn(quoted: Kit, replacement: Kit?)
  | too_small(quoted: Kit, faults: List<Dated<Fault>>, replacement: Kit?)
  | too_large(quoted: Kit, cheaper: Kit)
  // The shortcut asked for more than any kit has.
  | unquoted(found: Kit?)

pub fn Verdict.quoted(self) -> Kit? {
  match self {
    :right(kit) | :right_but_withdrawn(kit, _) | :too_small(kit, _, _) | :too_large(kit, _) => kit
    :unquoted(_) => none
  }
}

pub fn Verdict.approved(self) -> Kit? {
  match self {
    :right(kit) | :too_large(_, kit) => kit
    :right_but_withdrawn(_, kit) | :too_small(_, _, kit) | :unquoted(kit) => kit
  }
}

// Where the quote came from.
pub type Source = sheet | shortcut(asked: Sizes)

pub data Review { year: Year, source: Source, verdict: Verdict }

// `named` is the quote that the sheet names. Without one, the shortcut is asked for its quote.
pub fn Review.of(
  appliances: [Appliance],
  sites: Sites,
  catalog: [Kit],
  named: Kit? = none,
) -> Review {
  require if named is some(kit) { catalog.has(kit) }

  claim if succeeds { result.year == Year.of(appliances, sites) }
  claim if succeeds { result.verdict.is_fair(Year.of(appliances, sites)) }
  claim if succeeds {
    is_safe(result.verdict.approved(), Year.of(appliances, sites))
  }

  claim if succeeds {
    is_cheapest(result.verdict.approved(), Year.of(appliances, sites), catalog)
  }

  claim if succeeds {
    if result.verdict.quoted() is some(kit) { catalog.has(kit) }
  }

  // Only the sheet's own quote can be a kit that's no longer sold.
  claim if succeeds {
    if result.verdict.quoted() is some(kit) and kit.is_withdrawn { named == kit }
  }

  // Whatever was quoted, an approved kit can be supplied.
  claim if succeeds {
    if result.verdict.approved() is some(kit) { not kit.is_withdrawn }
  }

  claim if succeeds and named is not none { result.verdict.quoted() == named }
  claim if succeeds { (result.source is :sheet) == (named is not none) }

  year = Year.of(appliances, sites)
  var source = Source.sheet, quoted = named
  if named is none {
    asked = shortcut.daily_sizes(appliances, sites)
    (source, quoted) = (:shortcut(asked), shortcut.select(asked, still_sold(catalog)))
  }

  verdict = judge(year, quoted, hourly_choice(year, catalog))
  Review { year, source, verdict }
}

spec fn Verdict.is_fair(self, year: Year) -> Bool {
  match self {
    :right(quoted) => is_safe(quoted, year)
    :right_but_withdrawn(quoted, replacement) => quoted.is_withdrawn
      and is_safe(quoted, year)
      and is_safe(replacement, year)
      and (replacement is not some(kit) or quoted.price <= kit.price)
    :too_small(quoted, faults, replacement) =>
      not quoted.serves(year) and quoted.has_exactly(faults, year) and is_safe(replacement, year)
    :too_large(quoted, cheaper) =>
      is_safe(quoted, year) and is_safe(cheaper, year) and cheaper.price < quoted.price
    :unquoted(found) => is_safe(found, year)
  }
}

spec fn is_safe(approved: Kit?, year: Year) -> Bool {
  kit = approved else return true
  kit.serves(year) and kit.replaces_use(year)
}

// Nobody pays more than they have to, or goes without while a kit that's still sold would do. Nor
// is anybody approved at a price that only a withdrawn kit has.
spec fn is_cheapest(approved: Kit?, year: Year, catalog: [Kit]) -> Bool {
  choice = approved else return every kit in catalog { kit.is_withdrawn or not kit.serves(year) }
  catalog.has(choice)
    and catalog.any(kit => not kit.is_withdrawn and kit.serves(year) and kit.price == choice.price)
    and every kit in catalog {
      if not kit.is_withdrawn and kit.serves(year) { choice.price <= kit.price }
    }
}

// Every review's approval is safe and the cheapest, whatever was quoted. That leaves just one
// price.
pub proof fn the_quote_never_changes_the_price(one: Kit?, other: Kit?, year: Year, catalog: [Kit]) {
  require is_safe(one, year) and is_cheapest(one, year, catalog)
  require is_safe(other, year) and is_cheapest(other, year, catalog)

  claim one?.price == other?.price
}

// The battery that's needed depends on the panels, so the selector is asked once for each size of
// panel. It knows nothing of motors or brief loads, so it's only offered the kits that meet them.
fn hourly_choice(year: Year, catalog: [Kit]) -> Kit? {
  claim if succeeds { is_safe(result, year) }
  claim if succeeds { is_cheapest(result, year, catalog) }
  claim if succeeds {
    if result is some(kit) { not kit.is_withdrawn }
  }

  inverter_watts = running_peak(year).value.watts
  surge_watts = starting_peak(year).value.watts
  able_to_start = still_sold(catalog)
    .filter(kit => kit.surge_watts >= surge_watts and kit.widest_gap(year) is none)

  prove every kit in able_to_start {
    kit.meets_brief_loads(year) and kit.surge_watts >= surge_watts
  }

  // No kit that's still sold and works has been left out.
  prove every kit in catalog {
    if not kit.is_withdrawn and kit.serves(year) { able_to_start.has(kit) }
  }

  var finalists = List<Kit>()
  by_panels = able_to_start.group_by(kit => kit.panel_watts)
  for panel_watts, offered in by_panels {
    invariant every kit in finalists {
      catalog.has(kit) and not kit.is_withdrawn and is_safe(kit, year)
    }

    // No kit that works, with the panels tried so far, is cheaper than all the finalists.
    invariant every kit in able_to_start {
      if kit.serves(year) and not _rest.has(kit.panel_watts) {
        finalists.any(finalist => finalist.price <= kit.price)
      }
    }

    need = year.need(panel_watts)

    // The sizes that the selector is asked for rule out just the kits that would fail.
    prove every kit in offered {
      kit.serves(year)
          == (need.value is :capacity(worst, _)
            and watt_hours(worst.joules) <= kit.battery_wh
            and inverter_watts <= kit.inverter_watts)
        and (if need.value is :capacity(..) { kit.replaces_use(year) })
    } by {
      kits.need_decides(kit, year, need)
      prove able_to_start.has(kit)
    }

    :capacity(worst, _) = need.value else continue
    sizes = Sizes { panel_watts, battery_wh: watt_hours(worst.joules), inverter_watts }
    if shortcut.select_checked(sizes, offered) is some(kit) { finalists.push(kit) }
  }

  finalists.min_by(kit => (kit.price.units, -kit.panel_watts))
}

fn judge(year: Year, quoted: Kit?, chosen: Kit?) -> Verdict {
  proved require is_safe(chosen, year)

  claim result.is_fair(year)
  claim result.quoted() == quoted

  quote = quoted else return :unquoted(chosen)
  faults = quote.faults(year)
  if not faults.is_empty() { return :too_small(quote, faults, chosen) }
  if chosen is some(kit) and kit.price < quote.price { return :too_large(quote, kit) }
  if quote.is_withdrawn { :right_but_withdrawn(quote, chosen) } else { :right(quote) }
}
