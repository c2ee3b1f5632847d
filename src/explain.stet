// Says why a household's recommendation changed, in words that a field agent can pass on.
import ./appliances { Appliance }
import ./inputs { Household }
import ./kits { Fault, Gap, Kit, still_sold }
import ./months { Dated, Month, When }
import ./peaks { Peak, running_peak }
import ./review { Review }
import ./shortfall { Shortfall }
import ./units { watt_hours }
import ./week { Day, hour_name }

pub data Case { household: read Household, review: read Review, catalog: [Kit] }

// A heading and then the reasons, or nothing if the quote is approved.
pub fn Case.explanation(self) -> List<Text> {
  (heading, reasons) = match @review.verdict {
    :right(_) => return []
    :right_but_withdrawn(quoted, some(kit)) =>
      ("{quoted.name} would do, and so would {kit.name}, which is still sold.", @approval(kit))
    :right_but_withdrawn(quoted, none) =>
      ("{quoted.name} would do, but no kit that's still sold would.", [])
    :too_large(quoted, cheaper) => {
      saving = (quoted.price - cheaper.price).text().with_commas()
      ("{quoted.name} is too large. {cheaper.name} saves {saving}.", @approval(cheaper))
    }
    :too_small(quoted, faults, some(kit)) =>
      ("{quoted.name} is too small. Use {kit.name}.", @refusal(quoted, faults) + @approval(kit))
    :too_small(quoted, faults, none) =>
      ("{quoted.name} is too small, and so is every other kit.", @refusal(quoted, faults))
    :unquoted(some(kit)) => ("the shortcut found no kit, but {kit.name} will do.", @approval(kit))
    :unquoted(none) => ("the shortcut found no kit, and none would do.", @refusal_of_largest())
  }

  ["{@household.name}: {heading}", @source_of_quote()] + @withdrawal() + reasons
}

fn Case.source_of_quote(self) -> Text {
  :shortcut(asked) = @review.source else return "The quote is taken from the sheet."
  "The shortcut asked for {watts(asked.panel_watts)} of panels, {wh(asked.battery_wh)} of battery"
    + " and {watts(asked.inverter_watts)} of inverter."
}

fn Case.withdrawal(self) -> List<Text> {
  quoted = @review.verdict.quoted() else return []
  if quoted.is_withdrawn { ["{quoted.name} is no longer sold."] } else { [] }
}

fn Case.refusal_of_largest(self) -> List<Text> {
  largest = largest_kit(@catalog)
  @refusal(largest, largest.faults(@review.year))
}

fn largest_kit(catalog: [Kit]) -> Kit {
  claim catalog.has(result) and not result.is_withdrawn
  claim every kit in catalog { kit.is_withdrawn or kit.panel_watts <= result.panel_watts }

  still_sold(catalog).max_by(kit => (kit.panel_watts, kit.battery_wh, kit.surge_watts))
    else panic("a catalog has a kit that's still sold")
}

fn Case.refusal(self, kit: Kit, faults: [Dated<Fault>]) -> List<Text> {
  reasons = faults.flat_map(fault => @reason(kit, fault))
  if @failing_times(kit) is some(times) {
    ["{kit.name} fails in {times}."] + reasons
  } else {
    reasons
  }
}

// When a refused kit fails. It's only said of a seasonal household.
pub fn Case.failing_times(self, kit: Kit) -> Text? {
  if not @review.year.is_seasonal() { return none }
  times = kit.failing_times(@review.year)
  if times.count(when => when is :during(_)) == Month.all.size { return "every month" }
  times.map(when => when.title()).join(", ")
}

fn Case.reason(self, kit: Kit, fault: Dated<Fault>) -> List<Text> {
  month = fault.when.month()
  var lines = match fault.value {
    :panels(weekly_loss, first_dull) => @too_few_panels(kit, month, weekly_loss, first_dull)
    :battery(worst, first_dull) => @too_small_a_battery(kit, fault.when, worst, first_dull)
    :no_battery(gap) => [too_wide_a_gap(kit, gap)]
    :inverter(most) => [
      "{kit.name}'s inverter gives {watts(kit.inverter_watts)}, but the load is {at_peak(most)}.",
    ]
    :surge(most) => [@too_hard_a_start(kit, month, most)]
  }

  lines[0] = @dated(fault.when, lines[0])
  lines
}

fn Case.dated(self, when: When, line: Str) -> Text {
  if not @review.year.is_seasonal() { return line }
  opening = if when is :during(_) { "In" } else { "From" }
  "{opening} {when.title()}, {line}"
}

fn Case.too_few_panels(
  self,
  kit: Kit,
  month: Month,
  weekly_loss: Int,
  first_dull: Day,
) -> List<Text> {
  weather = @weather(month, first_dull)
  used = @review.year.demand(month).joules.sum()
  [
    "{panels_of(kit)} can't replace the week's use of {energy(used)}.",
    "After charging losses, any battery would end each week {energy(weekly_loss)} lower{weather}.",
  ]
}

fn Case.too_small_a_battery(
  self,
  kit: Kit,
  when: When,
  worst: Shortfall,
  first_dull: Day,
) -> List<Text> {
  weather = @weather(when.month(), first_dull)
  biggest = biggest_user(@household.appliances, when, worst)
  [
    "{shortfall_of(kit, worst)}, and it stores only {wh(kit.battery_wh)}.",
    "That builds up from {hour_name(worst.start)} to {hour_name(worst.end)}{weather}.",
    "The biggest user in that time is the {biggest.name}.",
  ]
}

fn Case.weather(self, month: Month, first_dull: Day) -> Text {
  has_spell = 0 < @review.year.site(month).sunshine.dull_days < 7
  if has_spell { ", if the dull days start on {first_dull.title}" } else { "" }
}

fn too_wide_a_gap(kit: Kit, gap: Gap) -> Text {
  "{kit.name} has no battery, and its panels give only {watts(gap.given_watts)}"
    + " on {hour_name(gap.hour)}, when the load reaches {watts(gap.load_watts)}."
}

fn Case.too_hard_a_start(self, kit: Kit, month: Month, most: Peak) -> Text {
  motor =
    biggest_by(@household.appliances, appliance => appliance.extra_start_watts_in(month, most.hour))
  is_starting = motor.extra_start_watts_in(month, most.hour) > 0
  cause = if is_starting { "starting the {motor.name} takes" } else { "the load is" }
  "{kit.name}'s inverter surges to {watts(kit.surge_watts)}, but {cause} {at_peak(most)}."
}

fn Case.approval(self, kit: Kit) -> List<Text> {
  need = @review.year.need(kit.panel_watts)
  :capacity(worst, _) = need.value else panic("an approved kit has enough panels")
  margin = "{shortfall_of(kit, worst)}, and it stores {wh(kit.battery_wh)}."
  @answers_to_shortcut(kit) + [@dated(need.when, margin)]
}

// Answers each of the shortcut's requests that the kit doesn't meet.
fn Case.answers_to_shortcut(self, kit: Kit) -> List<Text> {
  :shortcut(asked) = @review.source else return []

  var lines = List<Text>()
  if kit.panel_watts < asked.panel_watts {
    lines.push("The shortcut adds a fixed margin, but {panels_of(kit)} replace the week's use.")
  }

  if kit.inverter_watts < asked.inverter_watts {
    most = running_peak(@review.year).value.watts
    lines.push(
      "The shortcut runs every appliance at once, but the load is never over {watts(most)}."
    )
  }

  if kit.battery_wh < asked.battery_wh {
    lines.push("The shortcut stores a whole day's use, even what the panels supply as it's used.")
  }

  lines
}

fn biggest_by(appliances: [Appliance], amount: fn(Appliance) -> Int) -> Appliance {
  appliances.max_by(amount) else panic("a household has appliances")
}

fn biggest_user(appliances: [Appliance], when: When, stretch: Shortfall) -> Appliance {
  claim appliances.has(result)
  claim every other in appliances {
    used_in(when, stretch, other) <= used_in(when, stretch, result)
  }

  biggest_by(appliances, appliance => joules_during(appliance, when, stretch))
}

fn joules_during(appliance: Appliance, when: When, stretch: Shortfall) -> Int {
  claim result == used_in(when, stretch, appliance)

  var joules = 0
  for hour in stretch.start..stretch.end {
    joules += appliance.joules_in(when.month_at(hour), hour)
  }

  joules
}

spec fn used_in(when: When, stretch: Shortfall, appliance: Appliance) -> Int {
  range_list(stretch.start, stretch.end).sum(hour => appliance.joules_in(when.month_at(hour), hour))
}

fn shortfall_of(kit: Kit, worst: Shortfall) -> Text {
  "{panels_of(kit)} leave a shortfall of {energy(worst.joules)}"
}

fn at_peak(most: Peak) -> Text { "{watts(most.watts)} on {hour_name(most.hour)}" }
fn panels_of(kit: Kit) -> Text { "{kit.name}'s {watts(kit.panel_watts)} panels" }
pub fn watts(amount: Int) -> Text { "{amount.with_commas()} W" }
pub fn wh(amount: Int) -> Text { "{amount.with_commas()} Wh" }
pub fn energy(joules: Int) -> Text { wh(watt_hours(joules)) }
