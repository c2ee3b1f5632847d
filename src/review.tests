import ./samples { appliance, kit, sample_sites, withdrawn }
import ./shortcut { BadSelection, Shortcut }
import ./sunshine

fn catalog() -> List<Kit> {
  [kit("day", 100, 100, 50), kit("basic", 200, 100, 300), kit("deep", 300, 100, 700)]
}

fn verdict_for(hours: Str, dull_days: sunshine.DullDays, offered: [Kit]) -> Verdict {
  Review.of([appliance("load", 100, "daily", hours)], sample_sites(dull_days), offered).verdict
}

test "an evening television is quoted the right kit if every day is clear" {
  expect verdict_for("18-21", 0, catalog()) == :right(catalog()[1])
}

test "dull days make that quote too small" {
  verdict = verdict_for("18-21", 2, catalog())
  expect verdict is :too_small(_, [Dated { value: :battery(..), .. }], _)
  expect verdict.quoted()?.name == "basic" and verdict.approved()?.name == "deep"
  expect verdict_for("18-21", 2, catalog()[..2]) is :too_small(_, _, none)
}

test "a quote is given all of its own faults, and not another kit's" {
  pump = Appliance { ..appliance("pump", 100, "daily", "18-21"), extra_start_watts: 501 }
  strong = Kit { ..kit("strong", 400, 100, 800), surge_watts: 601 }
  verdict = Review.of([pump], sample_sites(dull_days: 2), catalog() + [strong]).verdict
  expect verdict.quoted()?.name == "basic" and verdict.approved() == strong
  expect verdict
    is :too_small(_, [Dated { value: :battery(..), .. }, Dated { value: :surge(_), .. }], _)
}

test "a noon pump is quoted too large a kit" {
  expect verdict_for("11-14", 0, catalog()) == :too_large(catalog()[1], catalog()[0])
}

test "a kit may do even though the shortcut found none" {
  expect verdict_for("11-14", 0, catalog()[..1]) == :unquoted(catalog()[0])
  expect verdict_for("18-21", 0, catalog()[..1]) == :unquoted(none)
}

test "more panels can be cheaper than more battery" {
  offered = catalog() + [kit("wide", 250, 300, 300)]
  expect verdict_for("18-21", 2, offered).approved()?.name == "wide"
}

test "a quote that works isn't changed for a kit of the same price" {
  expect verdict_for("11-14", 0, [kit("day", 200, 100, 50), catalog()[1]]) == :right(catalog()[1])
}

test "of two replacements at one price, the one with more panels wins" {
  offered = catalog() + [kit("wide", 300, 300, 300)]
  expect verdict_for("18-21", 2, offered).approved()?.name == "wide"
}

test "of two replacements with one price and size of panel, the first listed wins" {
  twin = kit("twin", 300, 100, 900)
  expect verdict_for("18-21", 2, catalog() + [twin]).approved()?.name == "deep"
  expect verdict_for("18-21", 2, catalog()[..2] + [twin, catalog()[2]]).approved()?.name == "twin"
}

test "a kit that the selector shouldn't have chosen isn't approved" {
  Shortcut.select_kit.answer_next(1)
  Shortcut.select_kit.answer_next(0)
  expect verdict_for("18-21", 2, catalog()) fails BadSelection.unfit
}

// In these, the selector's first answer is the quote, and its second is for the hourly figures.
test "a quote isn't called right because the selector overlooked a cheaper kit" {
  Shortcut.select_kit.answer_next(1)
  Shortcut.select_kit.answer_next(none)
  expect verdict_for("11-14", 0, catalog()) fails BadSelection.overlooked

  Shortcut.select_kit.answer_next(1)
  Shortcut.select_kit.answer_next(1)
  expect verdict_for("11-14", 0, catalog()) fails BadSelection.too_dear
}

test "nobody is told that no kit would do because the selector overlooked one" {
  Shortcut.select_kit.answer_next(each(some(1), none))
  Shortcut.select_kit.answer_next(none)
  expect verdict_for("18-21", 2, catalog()) fails BadSelection.overlooked
}

test "a strange quote is reviewed like any other" {
  Shortcut.select_kit.answer_next(2)
  expect verdict_for("18-21", 0, catalog()) == :too_large(catalog()[2], catalog()[1])

  Shortcut.select_kit.answer_next(0)
  expect verdict_for("18-21", 0, catalog())
    is :too_small(_, [Dated { value: :battery(..), .. }], some(_))
}

test "a named quote is judged in place of the shortcut's" {
  television = appliance("television", 100, "daily", "18-21")
  (named, verdict) = each(
    (catalog()[1], Verdict.right(catalog()[1])),
    (catalog()[2], Verdict.too_large(catalog()[2], catalog()[1])),
  )
  expect Review.of([television], sample_sites(dull_days: 0), catalog(), named).verdict == verdict
  expect Shortcut.size_system never called
}

test "a withdrawn kit isn't quoted or offered, however well it would do" {
  offered = [withdrawn(kit("old", each(1, 200, 300), 500, 2000))][..] + catalog()
  (hours, dull_days) = each(("18-21", 0), ("18-21", 2), ("11-14", 0))
  expect verdict_for(hours, dull_days, offered) == verdict_for(hours, dull_days, catalog())
  expect verdict_for(hours, dull_days, offered[..2])
    == verdict_for(hours, dull_days, catalog()[..1])
}

test "naming a withdrawn kit that works never changes the price that's approved" {
  television = appliance("television", 100, "daily", "18-21")
  price: kits.Price = each(199.99, 200.00, 200.01)
  named = withdrawn(kit("old", price, 100, 300))
  offered = catalog() + [named]
  verdict = Review.of([television], sample_sites(dull_days: 0), offered, named).verdict
  expect verdict.approved()?.name == "basic"
  expect verdict.approved()?.price == verdict_for("18-21", 0, offered).approved()?.price
  expect (verdict is :too_large(..)) == (price > 200)
}

// The need is one figure for each size of panel, so the one that's reported can fall.
test "a pump never lowers the need with the same panels, but may call for larger ones" {
  sites = sample_sites(dull_days: 2)
  before = [appliance("television", 100, "daily", "18-21")]
  after = before[..] + [appliance("pump", 50, "daily", "12-13")]
  offered = [kit("deep", 300, 100, 700), kit("wide", 400, 500, 300)]
  expect Review.of(before, sites, offered).verdict.approved()?.name == "deep"
  expect Review.of(after, sites, offered).verdict.approved()?.name == "wide"

  expect needed_wh(sites, before, 100) == 700 and needed_wh(sites, after, 100) == 800
  expect needed_wh(sites, before, 500) == 300 and needed_wh(sites, after, 500) == 300
}

fn needed_wh(sites: Sites, loads: [Appliance], panel_watts: sunshine.PanelWatts) -> Int? {
  :capacity(worst, _) = Year.of(loads, sites).need(panel_watts).value else return none
  watt_hours(worst.joules)
}
