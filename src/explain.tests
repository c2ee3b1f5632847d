// The example's report, in main.tests, has the commonest explanations. These are the rest.
import ./samples { appliance, kit, sample_site }

fn explained(
  appliances: [Appliance],
  catalog: [Kit],
  efficiency: battery.Percent = 100,
) -> List<Text> {
  household = Household { name: "Ada", appliances }
  site = sample_site(dull_days: 0, charge_efficiency: efficiency)
  review = Review.of(appliances, site, catalog)
  Case { household, review, site, catalog }.explanation()
}

fn television() -> Appliance { appliance("television", 100, "daily", "18-21") }

test "a right quote needs no explanation" {
  expect explained([television()], [kit("S", 1, 100, 300)]).is_empty()
}

test "panels that lose out to charging losses" {
  expect explained([television()], [kit("S", 1, 100, 300)], efficiency: 50) == [
    "Ada: S is too small, and so is every other kit.",
    "The shortcut asked for 75 W of panels, 300 Wh of battery and 100 W of inverter.",
    "S's 100 W panels can't replace the week's use of 2,100 Wh.",
    "After charging losses, any battery would end each week 350 Wh lower.",
  ]
}

test "a kit that the shortcut ruled out in all three ways" {
  tools = [appliance("saw", 200, "daily", "10-13"), appliance("drill", 200, "daily", "13-15")]
  expect explained(tools, [kit("S", 1, 200, 0)]) == [
    "Ada: the shortcut found no kit, but S will do.",
    "The shortcut asked for 250 W of panels, 1,000 Wh of battery and 400 W of inverter.",
    "The shortcut adds a fixed margin, but S's 200 W panels replace the week's use.",
    "The shortcut runs every appliance at once, but the load is never over 200 W.",
    "The shortcut stores a whole day's use, even what the panels supply as it's used.",
    "S's 200 W panels leave a shortfall of 0 Wh, and it stores 0 Wh.",
  ]
}

test "when nothing will do, the largest kit's faults are given" {
  loads = [appliance("radio", 5, "sun", "23-1"), appliance("heater", 700, "sun", "23-1")]
  expect explained(loads, [kit("L", 2, 200, 900), kit("S", 1, 100, 300)]) == [
    "Ada: the shortcut found no kit, and none would do.",
    "The shortcut asked for 51 W of panels, 202 Wh of battery and 705 W of inverter.",
    "L's 200 W panels leave a shortfall of 1,410 Wh, and it stores only 900 Wh.",
    "That builds up from Sunday 23:00 to Monday 01:00.",
    "The biggest user in that time is the heater.",
    "L's inverter gives 300 W, but the load is 705 W on Monday 00:00.",
    "L's inverter surges to 600 W, but the load is 705 W on Monday 00:00.",
  ]
}
