// The example's report, in main.tests, has the commonest explanations. These are the rest.
import ./samples { appliance, kit, sample_sites, withdrawn }
import ./sunshine
import ./battery

fn explained(
  appliances: [Appliance],
  catalog: [Kit],
  efficiency: battery.Percent = 100,
  dull_days: sunshine.DullDays = 0,
  named: Kit? = none,
) -> List<Text> {
  household = Household { name: "Ada", appliances }
  sites = sample_sites(dull_days, charge_efficiency: efficiency)
  review = Review.of(appliances, sites, catalog, named)
  Case { household, review, catalog }.explanation()
}

fn television() -> Appliance { appliance("television", 100, "daily", "18-21") }

test "a right quote needs no explanation" {
  expect explained([television()], [kit("S", 1, 100, 300)]).is_empty()
}

test "panels that lose out to charging losses" {
  expect explained([television()], [kit("S", 1, 100, 300)], efficiency: 50) == [
    "Ada: S is too small, and so is every other kit.",
    "The shortcut asked for 75 W of panels, 300 Wh of battery and 100 W of inverter.",
    "S's 100 W panels can't replace the week's use of 2,100 Wh.",
    "After charging losses, any battery would end each week 350 Wh lower.",
  ]
}

test "a weekly loss is given for the dull spell that makes it worst" {
  // A dull Monday loses 23 Wh. On a dull Saturday the pump has to run from the battery.
  loads = [appliance("television", 63, "daily", "18-21"), appliance("pump", 100, "sat", "10-15")]
  expect explained(loads, [kit("S", 1, 100, 300)], efficiency: 50, dull_days: 1)[3]
    == "After charging losses, any battery would end each week 223 Wh lower,"
      + " if the dull days start on Saturday."
}

test "a kit that the shortcut ruled out in all three ways" {
  tools = [appliance("saw", 200, "daily", "10-13"), appliance("drill", 200, "daily", "13-15")]
  expect explained(tools, [kit("S", 1, 200, 0)]) == [
    "Ada: the shortcut found no kit, but S will do.",
    "The shortcut asked for 250 W of panels, 1,000 Wh of battery and 400 W of inverter.",
    "The shortcut adds a fixed margin, but S's 200 W panels replace the week's use.",
    "The shortcut runs every appliance at once, but the load is never over 200 W.",
    "The shortcut stores a whole day's use, even what the panels supply as it's used.",
    "S's 200 W panels leave a shortfall of 0 Wh, and it stores 0 Wh.",
  ]
}

test "a named quote's explanation doesn't speak of the shortcut" {
  tools = [appliance("saw", 200, "daily", "10-13"), appliance("drill", 200, "daily", "13-15")]
  offered = [kit("S", 1, 200, 0), kit("L", 3, 400, 2000)]
  expect explained(tools, offered, named: offered[0]).is_empty()
  expect explained(tools, offered, named: offered[1]) == [
    "Ada: L is too large. S saves 2.00.",
    "The quote is taken from the sheet.",
    "S's 200 W panels leave a shortfall of 0 Wh, and it stores 0 Wh.",
  ]
  expect explained([appliance("iron", 301, "mon", "11-12")], offered, named: offered[0])[..2]
    == ["Ada: S is too small, and so is every other kit.", "The quote is taken from the sheet."]
}

test "a withdrawn quote is too small like every other kit, even if another withdrawn one would do" {
  offered = [
    withdrawn(kit("Old", 1, 100, 299)),
    withdrawn(kit("Big", 2, 100, 300)),
    kit("S", 3, 100, 299),
  ]
  expect explained([television()], offered, named: offered[0])[..3] == [
    "Ada: Old is too small, and so is every other kit.",
    "The quote is taken from the sheet.",
    "Old is no longer sold.",
  ]
}

test "when nothing will do, the largest kit's faults are given" {
  loads = [appliance("radio", 5, "sun", "23-1"), appliance("heater", 700, "sun", "23-1")]
  expect explained(loads, [kit("L", 2, 200, 900), kit("S", 1, 100, 300)]) == [
    "Ada: the shortcut found no kit, and none would do.",
    "The shortcut asked for 51 W of panels, 202 Wh of battery and 705 W of inverter.",
    "L's 200 W panels leave a shortfall of 1,410 Wh, and it stores only 900 Wh.",
    "That builds up from Sunday 23:00 to Monday 01:00.",
    "The biggest user in that time is the heater.",
    "L's inverter gives 300 W, but the load is 705 W on Monday 00:00.",
    "L's inverter surges to 600 W, but the load is 705 W on Monday 00:00.",
  ]
}

test "the largest kit has the most panels, then the most battery, then the most surge" {
  offered = [
    kit("deep", 9, 100, 5000),
    Kit { ..kit("strong", 8, 200, 800), surge_watts: 690 },
    kit("weak", 7, 200, 900),
    Kit { ..kit("largest", 1, 200, 900), surge_watts: 650 },
    kit("small", 2, 50, 50),
  ]
  lines = explained([appliance("iron", 700, "mon", "11-12")], offered)
  expect lines[2..] == [
    "largest's inverter gives 300 W, but the load is 700 W on Monday 11:00.",
    "largest's inverter surges to 650 W, but the load is 700 W on Monday 11:00.",
  ]
}

test "the biggest user is the one that takes the most energy during the shortfall" {
  // The panels cover the pumps, which run just before and after. The kettle draws the most power,
  // and the radio the most energy before the week's end.
  loads = [
    appliance("afternoon pump", 200, "daily", "14-15"),
    appliance("morning pump", 200, "daily", "10-11"),
    appliance("radio", 10, "sun", "15-24"),
    Appliance { ..appliance("kettle", 250, "sun", "20-21"), minutes_per_hour: 6 },
    appliance("lamp", 10, "mon", "0-10"),
  ]
  expect explained(loads, [kit("S", 1, 200, 100)])[2..] == [
    "S's 200 W panels leave a shortfall of 215 Wh, and it stores only 100 Wh.",
    "That builds up from Sunday 15:00 to Monday 10:00.",
    "The biggest user in that time is the lamp.",
  ]
}

test "a hard start is blamed on the hardest motor that's on in that hour" {
  loads = [
    appliance("iron", 200, "tue", "12-13"),
    Appliance { ..appliance("fan", 20, "tue", "12-13"), extra_start_watts: 100 },
    Appliance { ..appliance("pump", 50, "tue", "12-13"), extra_start_watts: 400 },
    Appliance { ..appliance("mill", 50, "wed", "12-13"), extra_start_watts: 500 },
  ]
  expect explained(loads, [kit("S", 1, 500, 500)])[2..]
    == ["S's inverter surges to 600 W, but starting the pump takes 670 W on Tuesday 12:00."]
}

test "the dull spell's start is only named if it could start elsewhere" {
  (dull_days, weather) = each(
    (0, ""),
    (1, ", if the dull days start on Thursday"),
    (6, ", if the dull days start on Monday"),
    (7, ""),
  )
  pump = appliance("pump", 300, "thu", "11-12")
  expect explained([pump], [kit("S", 1, 100, 100)], dull_days: dull_days)[3]
    == "That builds up from Thursday 11:00 to Thursday 12:00{weather}."
}

test "only the requests that a kit falls short of are answered" {
  // The shortcut asks for 75 W of panels, 300 Wh of battery and 300 W of inverter.
  pump = appliance("pump", 300, "daily", "11-12")
  expect explained([pump], [kit("S", 1, 75, 299)])[2..] == [
    "The shortcut stores a whole day's use, even what the panels supply as it's used.",
    "S's 75 W panels leave a shortfall of 225 Wh, and it stores 299 Wh.",
  ]
  expect explained([pump], [kit("S", 1, 74, 300)])[2..] == [
    "The shortcut adds a fixed margin, but S's 74 W panels replace the week's use.",
    "S's 74 W panels leave a shortfall of 226 Wh, and it stores 300 Wh.",
  ]
}

test "the load that a smaller inverter carries leaves out motor starts" {
  saw = Appliance { ..appliance("saw", 200, "mon", "10-11"), extra_start_watts: 400 }
  expect explained([saw, appliance("drill", 200, "mon", "11-12")], [kit("S", 1, 300, 300)])[2]
    == "The shortcut runs every appliance at once, but the load is never over 200 W."
}

test "a turn is listed in its place, but only if neither of its months is" {
  // Each turn from a party into the chicks takes 690 Wh. The pump fails in July and in October.
  loads = [
    appliance("sound system", 75, "sun", "18-24", "may jul sep dec"),
    appliance("chick lamp", 40, "mon", "0-6", "jun aug oct jan"),
    Appliance { ..appliance("pump", 50, "wed", "12-13", "feb jul oct"), extra_start_watts: 600 },
  ]
  small = kit("S", 1, 100, 500)
  expect explained(loads, [small], named: small)[2..] == [
    "S fails in February, May into June, July, October, December into January.",
    "From May into June, S's 100 W panels leave a shortfall of 690 Wh, and it stores only 500 Wh.",
    "That builds up from Sunday 18:00 to Monday 06:00.",
    "The biggest user in that time is the sound system.",
    "In February, S's inverter surges to 600 W, but starting the pump takes 650 W on Wednesday 12:00.",
  ]
}

test "across a turn, an appliance only uses energy in its own month's hours" {
  // Over the whole stretch, either heater would use more than the lamp.
  loads = [
    appliance("old heater", 30, "sun", "22-04", "mar"),
    appliance("new heater", 30, "sun", "20-02", "apr"),
    appliance("radio", 20, "sun", "15-22", "mar"),
    appliance("lamp", 25, "mon", "02-08", "apr"),
  ]
  expect explained(loads, [kit("S", 1, 100, 400)])[2..] == [
    "S fails in March into April.",
    "From March into April, S's 100 W panels leave a shortfall of 410 Wh, and it stores only 400 Wh.",
    "That builds up from Sunday 15:00 to Monday 08:00.",
    "The biggest user in that time is the lamp.",
  ]
}

test "the largest kit's faults are dated too, with that month's use and motors" {
  loads = [
    appliance("heater", 700, "daily", "20-21", "jul"),
    Appliance { ..appliance("mill", 100, "mon", "20-21", "aug"), extra_start_watts: 100 },
  ]
  expect explained(loads, [kit("S", 1, 100, 300)])[2..] == [
    "S fails in July.",
    "In July, S's 100 W panels can't replace the week's use of 4,900 Wh.",
    "After charging losses, any battery would end each week 1,400 Wh lower.",
    "In July, S's inverter gives 300 W, but the load is 700 W on Monday 20:00.",
    "In July, S's inverter surges to 600 W, but the load is 700 W on Monday 20:00.",
  ]
}

test "only all twelve months are every month" {
  (listed, times) = each(
    ("feb-dec", "every month"),
    (
      "feb-nov",
      "January, February, March, April, May, June, July, August, September, October, November",
    ),
  )
  irons = [
    appliance("iron", 301, "mon", "11-12", "jan"),
    appliance("iron", 301, "mon", "11-12", listed),
  ]
  expect explained(irons, [kit("S", 1, 500, 500)])[2] == "S fails in {times}."
}
